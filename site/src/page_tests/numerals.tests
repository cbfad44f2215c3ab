// Reads numerals off a canvas by their loops, which are the same in any plain typeface: 8 has two,
// 0, 4, 6 and 9 have one each, and the rest have none.

// A pixel's column and row.
type Pixel = (Int, Int)

pub fn loops_in_number(number: Int) -> List<Int> {
  "{number}".bytes.map(digit => match digit {
    '8' => 2
    '0' | '4' | '6' | '9' => 1
    else => 0
  })
}

// The loops in each glyph, from left to right. Ink that touches the edge is background.
pub fn loops_in_glyphs(width: Int, height: Int, is_inked: fn(Int, Int) -> Bool) -> List<Int> {
  var all = List<Pixel>()
  for x in 0..width {
    for y in 0..height { all.push((x, y)) }
  }

  glyphs = patches(all.filter(((x, y)) => is_inked(x, y)))
    .filter(patch => patch.all(((x, y)) => 0 < x < width - 1 and 0 < y < height - 1))

  // A glyph cuts the rest of the picture into its loops and the outside.
  glyphs.map(glyph => patches(all.filter(pixel => not glyph.has(pixel))).size - 1)
}

// Sorts pixels into groups that are joined side to side.
fn patches(pixels: [Pixel]) -> List<List<Pixel>> {
  var unseen = Set.of(pixels), found = List<List<Pixel>>()
  for first in pixels {
    var patch = List<Pixel>(), next: List<Pixel> = [first]
    while next.pop() is some((x, y)) {
      if not unseen.has((x, y)) { continue }
      unseen.swap_remove((x, y))
      patch.push((x, y))
      next.extend([(x - 1, y), (x + 1, y), (x, y - 1), (x, y + 1)])
    }

    if not patch.is_empty() { found.push(patch) }
  }

  found
}

test "glyphs are read from left to right, and a blot at the edge isn't one" {
  rows = [
    "##...........",
    "...#.###.###.",
    "...#.#.#.#.#.",
    "...#.###.#.#.",
    "...#.#.#.#.#.",
    "...#.###.###.",
    ".............",
  ]

  expect loops_in_glyphs(13, 7, (x, y) => rows[y][x] == '#') == loops_in_number(180)
}
