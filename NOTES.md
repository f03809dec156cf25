# Notes

## Open questions
- **Is the space bar a key that the owner has to list?** We take it that every machine has a space
  bar, and can return its carriage without feeding the paper.
- **Which pair wins a tie?** The spec asks for a plain search's choice, but gives no order to search
  in. We try pairs from the lightest to the darkest, equally dark ones in the ASCII order of their
  keys, and keep the first of the closest.

## Rules that must always hold
1. Each patch of my picture gets exactly the pair that trying every pair would pick, ties included.
2. If I follow the instructions with the built-in letter shapes, I get the preview, pixel for pixel.
3. I'm never asked to press a key that my machine doesn't have.
4. The portrait fits on the paper that I said I have.
5. My picture is never overwritten, and a damaged one is refused, not typed wrongly.
