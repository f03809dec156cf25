part of sheet

proof fn paper_is_preview(lines: [typing.Line], typed: Portrait, first_line: Int, count: Int) {
  require lines.size == typed.grid.lines, 0 <= count <= lines.size
  require every at, line in lines { has_struck(line, first_line + at + 1, typed.line(at)) }
  claim typing.paper(lines[..count], typed.grid.columns) == typed.preview_up_to(count)

  if count > 0 {
    paper_is_preview(lines, typed, first_line, count - 1)
    (line, columns) = (lines[count - 1], typed.grid.columns)
    pairs = typed.pairs[(count - 1) * columns..count * columns]
    size = (columns * 12 + 1) * 20
    prove line.rows(columns) == range_list(0, size).map(at => portrait.preview_byte(pairs, at))
  }
}

proof fn band_follows(before: [u8], text: [u8], typed: Portrait, first_line: Int, keys: [Key]) {
  spec columns = typed.grid.columns

  require can_be_typed(before, first_line, columns, keys)
  require text.starts_with("\nLine "), strikes(text, typed, first_line)
  require every pair in typed.pairs { is_typable(pair, keys) }

  claim can_be_typed(before + text, first_line + typed.grid.lines, columns, keys)
  claim typing.paper(follow(before + text), columns)
    == typing.paper(follow(before), columns) + typing.paper(follow(text), columns)

  typing.parts_join(before, text)
  prove every at, line in follow(text) { line.can_be_typed(first_line + at + 1, columns, keys) }
}

proof fn bands_follow(heading: [u8], bands: [Band], grid: Grid, keys: [Key], count: Int) {
  require follow(heading).size == 0, 0 <= count <= bands.size
  require are_stacked(bands, grid.columns, keys)

  spec text = heading + bands[..count].flat_map(band => band.text.bytes)
  claim can_be_typed(text, end_of(bands, count), grid.columns, keys)
  claim typing.paper(follow(text), grid.columns) == bands[..count].flat_map(band => band.rows.bytes)
  claim follow(text) == bands[..count].flat_map(band => follow(band.text))

  if count > 0 {
    bands_follow(heading, bands, grid, keys, count - 1)
    (last, earlier) = (bands[count - 1], bands[..count - 1])
    before = heading + earlier.flat_map(band => band.text.bytes)
    prove last.is_part(grid.columns, keys, end_of(bands, count - 1))
    band_follows(before, last.text, last.typed, last.first_line, keys)
    typing.parts_join(before, last.text)
  }
}

pub proof fn one_more_stacks(bands: [Band], band: Band, columns: Int, keys: [Key]) {
  require are_stacked(bands, columns, keys), band.first_line == end_of(bands, bands.size)
  require band.typed.grid.columns == columns
  require every pair in band.typed.pairs { is_typable(pair, keys) }
  claim are_stacked(bands + [band], columns, keys)
}

pub proof fn page_stacks(bands: [Band], grid: Grid, keys: [Key]) {
  require bands.size == (grid.lines + band_lines - 1) / band_lines
  require every at, band in bands { band.is_page_part(grid, keys, at * band_lines) }
  claim are_stacked(bands, grid.columns, keys) and end_of(bands, bands.size) == grid.lines
}
