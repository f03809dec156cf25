// The command line. The comments on `Options` are what --help prints.
import cli
import system
import ./contrast { Gamma }
import ./font { Key }
import ./keyboard
import ./portrait { Columns, Grid, Lines }
import ./shapes { Outline, Rectangle, Shape }

// Prints instructions for typing a pet's portrait, and saves a preview of it.
//
// To leave out the room, mark the pet with any mix of shapes. A pixel is kept if its center is in a
// shape or on its edge. The rest is left bare or trimmed off, and doesn't affect the shading. A
// shape's numbers count the picture's pixels, right and down from 0,0 at its top left corner.
// They're whole, from -1000000 to 1000000, and W and H are at least 1. The sample is 384 by 496.
//
// A caption adds a blank line and then its text, centered and bold. Both come out of --lines. It
// can be as long as the portrait is wide, and can use only keys that your machine has.
//
// Once it's fitted to the paper, the portrait can have at most 1,000,000 characters. That's its
// columns times its lines, without a caption's two.
pub data Options {
  picture: cli.File?,          // a grayscale picture, in the PGM format
  sample: Bool,                // use Biscuit, the built-in beagle, in place of a picture
  preview: cli.File?,          // where to save the preview, as a PNG (default: preview.png)
  box: List<Rectangle>,        // keep a rectangle, W wide and H tall, with its top left at X,Y
  oval: List<Rectangle>,       // keep the ellipse that just fills that rectangle
  outline: List<Outline>,      // keep what's inside a loop of three or more points
  caption: cli.AnyText?,       // text to type under the portrait, such as your pet's name
  keys: List<cli.AnyText>,     // keys that your machine has (default: letters, digits, usual signs)
  without: List<cli.AnyText>,  // keys that are missing or broken
  columns: Columns = 80,       // the most characters across the page
  lines: Lines = 62,           // the most lines down the page
  gamma: Gamma = 1.8,          // higher for a lighter portrait, lower for a darker one
} where sample == (picture is none), "name a PICTURE or pass --sample, but not both"

Options is cli.Cli {
  picture as "PICTURE",
  preview as "-p --preview FILE",
  box as "--box X,Y,W,H",
  oval as "--oval X,Y,W,H",
  outline as "--outline 'X,Y X,Y X,Y ...'",
  caption as "--caption TEXT",
  keys as "-k --keys KEYS",
  without as "--without KEYS"
}

fn default_preview() -> Path { "preview.png" }

pub fn Options.preview_path(self) -> Path {
  if @preview is some(file) { file.path() } else { default_preview() }
}

pub fn Options.paper(self) -> Grid { Grid { columns: @columns, lines: @lines } }

pub fn Options.shapes(self) -> List<Shape> {
  @box.map(frame => Shape.box(frame))
    + @oval.map(frame => Shape.oval(frame))
    + @outline.map(outline => Shape.outline(outline))
}

pub fn Options.read() -> Options {
  cli.read<Options>("petportrait") catch e { fail blame_split_shape(e) }
}

// Without quotes, a shape that has spaces falls apart into words, which look like extra pictures or
// unknown options. Then it's the shape that the message should be about.
fn blame_split_shape(take e: cli.Error) -> cli.Error {
  if e.reason is not (:too_many | :unknown_option) { return e }

  var words = Env.args().map(arg => "{arg}").reversed()
  while words.pop() is some(word) and word != "--" {
    (option, joined_value) = word.cut('=')
    is_shape = option is "--box" | "--oval" | "--outline"

    // These take any next word as their value. It has to be passed over, or the keys in
    // `--keys --box` would be taken for a shape.
    takes_any_text = option is "-k" | "--keys" | "--without" | "--caption"
    if not (is_shape or takes_any_text) { continue }

    value = joined_value else words.pop() else ""
    misfit = match option {
      "--box" | "--oval" if Rectangle.read(value) is none => Rectangle.misfit
      "--outline" if Outline.read(value) is none => Outline.misfit
      else => continue
    }

    return cli.invalid("petportrait", system.unquoted_line("{option} {misfit}"))
  }

  e
}

// The rest is for claims. It reads the options for itself, so that a slip in the methods above is
// caught.

pub spec fn is_picture(options: Options, path: Path) -> Bool {
  options.picture is some(file) and path == file.path()
}

pub spec fn is_preview(options: Options, path: Path) -> Bool {
  if options.preview is some(file) { path == file.path() } else { path == default_preview() }
}

pub spec fn owners_keys(options: Options) -> [Key] {
  keyboard.working_keys(options.keys, options.without)
}

pub spec fn owners_paper(options: Options) -> Grid {
  Grid { columns: options.columns, lines: options.lines }
}

pub spec fn owners_caption(options: Options) -> [u8] {
  if options.caption is some(written) { written.text().trim_chars(" ").bytes } else { [] }
}
