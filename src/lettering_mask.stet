// Draws a block's letters. Scaling is exact, because it measures in a unit of which a dot has
// `size` and a pixel has `em`.
part of lettering

// How much of each pixel's area has ink so far.
type Canvas = Grid<u32>

// At small sizes a thin stroke can straddle two pixels and fill neither. The rule on contrast would
// then miss it, so its best covered pixels are made solid.
pub fn Block.mask(self, size: FontSize) -> Mask {
  claim result.width == @width_at(size) and result.height == @height_at(size)
  claim every y in 0..result.height {
    every x in 0..result.width { result.rows[y][x] == @letter_at(size, x, y) }
  }

  scaled = @scaled(size)
  Grid.filled_by(scaled.width, scaled.height, (x, y) => {
    if is_faint_peak(scaled, x, y) { 255 } else { scaled.at(x, y) }
  })
}

// Whether a pixel is partly covered, and none of the eight around it has more ink.
fn is_faint_peak(mask: Mask, x: Int, y: Int) -> Bool {
  here = mask.at(x, y)
  if here is 0 | 255 { return false }
  for row in max(y - 1, 0)..min(y + 2, mask.height) {
    for column in max(x - 1, 0)..min(x + 2, mask.width) {
      if mask.at(column, row) > here { return false }
    }
  }

  true
}

fn Block.scaled(self, size: FontSize) -> Mask {
  claim result.width == @width_at(size) and result.height == @height_at(size)
  claim every y in 0..result.height {
    every x in 0..result.width { result.rows[y][x] == @coverage_at(size, x, y) }
  }

  (width, height) = @extent(size)
  var canvas: Canvas = Grid.filled_by(width, height, (_, _) => 0)
  spec blank = canvas
  (center, top) = (padding(size) * em - @left * size, padding(size) * em - @top * size)
  for number, line in @lines {
    invariant has_gained(
      canvas,
      blank,
      (x, y) => lines_ink(@lines, number, size, x * em - center, y * em - top),
    )

    draw_line(edit canvas, line.char_list(), size, center, top + number * font.line_height * size)
  }

  Grid.filled_by(width, height, (x, y) => coverage(canvas.at(x, y)))
}

fn draw_line(edit canvas: Canvas, line: [Char], size: FontSize, center: Int, top: Int) {
  claim has_gained(
    canvas,
    old canvas,
    (x, y) => line_ink(line, line.size, size, x * em - center, y * em - top),
  )

  for at, pen in pens(line) {
    invariant has_gained(
      canvas,
      old canvas,
      (x, y) => line_ink(line, at, size, x * em - center, y * em - top),
    )

    glyph = glyph_of(line[at])
    runs = font.runs_of(line[at]) else panic("a wording is in the font")
    draw_runs(edit canvas, runs, size, center + (pen + glyph.left) * size, top + glyph.top * size)
  }
}

fn draw_runs(edit canvas: Canvas, runs: [Rect], size: FontSize, left: Int, top: Int) {
  claim has_gained(canvas, old canvas, (x, y) => runs_ink(runs, size, x * em - left, y * em - top))

  for run in runs {
    across = Stretch { start: left + run.x * size, end: left + run.right() * size }
    down = Stretch { start: top + run.y * size, end: top + run.bottom() * size }
    fill(edit canvas, across, down)
  }
}

// One side of a rectangle on the canvas.
data Stretch { start: Int, end: Int } where 0 <= start <= end

// Returns how much it covers of a pixel that it touches.
fn Stretch.covered(self, pixel: Int) -> Int {
  min(@end, (pixel + 1) * em) - max(@start, pixel * em)
}

spec fn Stretch.on(self, pixel: Int) -> Int { overlap(pixel * em, @start, @end) }

fn fill(edit canvas: Canvas, across: Stretch, down: Stretch) {
  claim has_gained(canvas, old canvas, (x, y) => across.on(x) * down.on(y))

  for row in down.start / em..down.end.ceil_div(em) {
    invariant has_gained(canvas, old canvas, (x, y) => if y < row {
      across.on(x) * down.on(y)
    } else {
      0
    })

    fill_row(edit canvas, across, row, down.covered(row))
  }
}

fn fill_row(edit canvas: Canvas, across: Stretch, row: Int, tall: Int) {
  claim has_gained(canvas, old canvas, (x, y) => if y == row { across.on(x) * tall } else { 0 })

  for column in across.start / em..across.end.ceil_div(em) {
    invariant has_gained(canvas, old canvas, (x, y) => if y == row and x < column {
      across.on(x) * tall
    } else {
      0
    })

    canvas.set(column, row, canvas.at(column, row) + u32(across.covered(column) * tall))
  }
}

// A pixel that's three quarters ink is made solid, which keeps small letters crisp.
const solid_area = em * em * 3 / 4

fn coverage(inked_area: Int) -> u8 { u8(min(inked_area, solid_area) * 255 / solid_area) }

// Whether `canvas` is `before` with this much more ink on each pixel.
spec fn has_gained(canvas: Canvas, before: Canvas, ink: fn(Int, Int) -> Int) -> Bool {
  canvas.width == before.width and canvas.height == before.height and every y in 0..canvas.height {
    every x in 0..canvas.width { canvas.rows[y][x] == before.rows[y][x] + ink(x, y) }
  }
}

// What a mask's pixel should be: its coverage, or solid if it has ink and no neighbor has more.
pub spec fn Block.letter_at(self, size: Int, x: Int, y: Int) -> Int {
  here = @coverage_at(size, x, y)
  is_peak = here > 0 and every row in max(y - 1, 0)..min(y + 2, @height_at(size)) {
    every column in max(x - 1, 0)..min(x + 2, @width_at(size)) {
      @coverage_at(size, column, row) <= here
    }
  }

  if is_peak { 255 } else { here }
}

// The share of a pixel that the lines' letters cover, out of 255, with three quarters counting as
// all of it.
spec fn Block.coverage_at(self, size: Int, x: Int, y: Int) -> Int {
  ink = lines_ink(
    @lines,
    @lines.size,
    size,
    (x - size / 3) * em + @left * size,
    (y - size / 3) * em + @top * size,
  )
  min(ink * 4 * 255 / (3 * em * em), 255)
}

// These give the inked area of the pixel whose top left corner is at x and y. Each measures from
// its own origin, and `count` is how many lines or characters to include.
spec fn lines_ink(lines: [Text], count: Int, size: Int, x: Int, y: Int) -> Int {
  if not 0 < count <= lines.size { return 0 }
  characters = lines[count - 1].chars.remaining()
  lines_ink(lines, count - 1, size, x, y)
    + line_ink(characters, characters.size, size, x, y - (count - 1) * font.line_height * size)
}

spec fn line_ink(characters: [Char], count: Int, size: Int, x: Int, y: Int) -> Int {
  if not 0 < count <= characters.size { return 0 }
  line_ink(characters, count - 1, size, x, y)
    + character_ink(characters[count - 1], size, x - pen_at(characters, count - 1) * size, y)
}

spec fn character_ink(character: Char, size: Int, x: Int, y: Int) -> Int {
  glyph = font.glyph(character) else return 0
  runs = font.runs_of(character) else return 0
  runs_ink(runs, size, x - glyph.left * size, y - glyph.top * size)
}

spec fn runs_ink(runs: [Rect], size: Int, x: Int, y: Int) -> Int {
  runs.sum(
    run => overlap(x, run.x * size, (run.x + run.width) * size)
      * overlap(y, run.y * size, (run.y + run.height) * size)
  )
}

spec fn overlap(pixel_start: Int, start: Int, end: Int) -> Int {
  max(min(end, pixel_start + em) - max(start, pixel_start), 0)
}
