import ./color { black, gray, white }
import ./grid { Grid }
import ./painting { every_shade }
import ./samples { noise, saying }

fn tea(ink: Rgb = white) -> Request {
  Request {
    title: saying("Tea at 3", ink: ink),
    protected: [],
    contrast: Contrast { hundredths: 450 },
    backing: :outline,
  }
}

// Visits the photo's position for each pixel of the stencil, and how much letter is on it.
fn each_letter_pixel(drawing: Drawing, visit: fn(Int, Int, u8)) {
  for y, row in drawing.stencil.rows {
    for x, cover in row { visit(drawing.x + x, drawing.y + y, cover.letter) }
  }
}

// Checks that a part's solid pixels have its color, and returns the original's pixels behind them.
fn behind_solid(drawing: Drawing, ink: Rgb, banner: Picture, original: Picture) -> List<Rgb> {
  var behind = List<Rgb>()
  each_letter_pixel(drawing, (x, y, letter) => {
    if letter == 255 {
      expect banner.at(x, y) == ink
      behind.push(original.at(x, y))
    }
  })

  expect behind.size > 50
  behind
}

type Near = Int where 1 <= it <= 22

test "a banner keeps the spec's three promises" (
  seed: u8,
  brightest: u8,
  area: [Near; 4],
  contrast: Contrast,
  backing: Backing,
  is_white: Bool,
) {
  original = noise(90, 50, seed, high: brightest)
  kept = Rect { x: area[0], y: area[1], width: area[2], height: area[3] }
  ink = if is_white { white } else { black }
  var photo = copy original
  design = make(edit photo, Request { ..tea(ink), protected: [kept], contrast, backing })

  behind = behind_solid(design.title.drawing, ink, photo, original)
  expect behind.all(pixel => contrast.is_met(ink, design.title.shade.over(pixel)))
  for opacity in 0..design.title.shade.opacity {
    lighter = Shade { ..design.title.shade, opacity: u8(opacity) }
    expect behind.any(pixel => not contrast.is_met(ink, lighter.over(pixel)))
  }

  for y in kept.y..kept.bottom() {
    expect photo.rows[y][kept.x..kept.right()] == original.rows[y][kept.x..kept.right()]
  }
}

test "on a dark photo, only the letters are painted" {
  original = noise(90, 50, 0, high: 100)
  var photo = copy original
  design = make(edit photo, Request { ..tea(), backing: each(Backing.all) })
  expect design.title.shade.opacity == 0
  each_letter_pixel(design.title.drawing, (x, y, letter) => {
    if letter > 0 { photo.set(x, y, original.at(x, y)) }
  })

  expect photo == original
}

test "the shading has the shape that was asked for, at the font's size" {
  backing = each(Backing.all)
  var photo = Grid.filled_by(90, 90, (_, _) => white)
  box = make(edit photo, Request { ..tea(), title: saying("I", 60), backing }).layout.box

  // The bar is 20 pixels into the box, and an outline at this size is 5 thick.
  middle = photo.rows[box.y + box.height / 2]
  expect middle.find_where(pixel => pixel != white)
    == box.x + if backing is :outline { 15 } else { 0 }
}

test "a headline that's drawn to a corner stops a 40th of the shorter side from the edges" {
  (width, height, margin) = each((200, 119, 2), (120, 200, 3))
  (is_left, is_top) = (each(true, false), each(true, false))

  // The checks fade toward one corner.
  var photo = Grid.filled_by(width, height, (x, y) => {
    across = if is_left { x } else { width - 1 - x }
    down = if is_top { y } else { height - 1 - y }
    gray(u8((x + y) % 2 * (across + down) / 2))
  })

  box = make(edit photo, tea()).layout.box
  expect margin == if is_left { box.x } else { width - box.right() }
  expect margin == if is_top { box.y } else { height - box.bottom() }
}

test "a lone thin mark isn't painted white on white" {
  var photo = Grid.filled_by(90, 50, (_, _) => white)
  cedilla = Request { ..tea(), title: saying("¸", each(12, 17)) }
  expect make(edit photo, cedilla).title.shade.opacity == 255 - 0x76
}

test "a thin mark beside other letters doesn't vanish into a bright sill" {
  // Only the underscore is low enough to be over the sill.
  var photo = Grid.filled_by(90, 22, (_, y) => if y < 16 { black } else { white })
  design = make(edit photo, Request { ..tea(), title: saying("St_Anne", 14) })
  expect design.title.shade.opacity == 255 - 0x76
}

test "each refusal leaves the photo as it was" {
  var photo = noise(90, 50, 0)
  slip = each(Rect { x: 90, y: 0, width: 5, height: 5 }, Rect { x: 9, y: 9, width: 0, height: 5 })
  overhanging = Rect { x: 9, y: 9, width: 500, height: 500 }
  seven = Contrast { hundredths: 700 }
  expect make(edit photo, Request { ..tea(), protected: [slip] }) fails :area_outside(_, _)
  expect make(edit photo, Request { ..tea(), protected: [overhanging] }) fails :no_room
  expect make(edit photo, Request {
    ..tea(gray(128)),
    contrast: seven,
  }) fails :contrast_out_of_reach

  expect photo == noise(90, 50, 0)
}

fn tea_on_sunday(ink: Rgb = white, detail_ink: Rgb = white) -> Request {
  Request { ..tea(ink), details: saying("Sunday", ink: detail_ink) }
}

// Any color can reach this contrast, and any two light ones can share a dark panel.
type Reachable = Int where 100 <= it <= 450
type Light = u8 where it >= 120

test "a notice keeps its promises for both parts" (
  seed: u8,
  brightest: u8,
  area: [Near; 4],
  hundredths: Reachable,
  backing: Backing,
  light: Light,
  detail_ink: Rgb,
) {
  original = noise(140, 70, seed, high: brightest)
  kept = Rect { x: area[0], y: area[1], width: area[2], height: area[3] }
  contrast = Contrast { hundredths }
  inks = [gray(light), if backing is :panel { white } else { detail_ink }]
  request = Request { ..tea_on_sunday(inks[0], inks[1]), protected: [kept], contrast, backing }
  var photo = copy original
  design = make(edit photo, request)

  parts = [design.title, design.details else panic("it has details")]
  enough = List.filled_by(2, at => {
    behind = behind_solid(parts[at].drawing, inks[at], photo, original)
    every_shade().filter(shade => behind.all(pixel => contrast.is_met(inks[at], shade.over(pixel))))
  })

  for at, part in parts {
    shared = enough[at].filter(shade => backing is :outline or enough[1 - at].has(shade))
    expect part.shade == shared.min_by(shade => shade.opacity)
  }

  expect not kept.overlaps(design.layout.box)
  for y, row in photo.rows {
    for x, pixel in row {
      expect design.layout.box.contains(x, y) or pixel == original.at(x, y)
    }
  }
}

// Returns the rows of a white photo's banner that aren't all white, without the white at their
// ends.
fn marked_rows(request: Request) -> List<List<Rgb>> {
  var photo = Grid.filled_by(300, 300, (_, _) => white)
  _ = make(edit photo, request)
  photo.rows.filter_map(row => {
    first = try row.find_where(pixel => pixel != white)
    last = try row.find_last_where(pixel => pixel != white)
    copy row[first..=last]
  })
}

test "with outlines, each part looks just as it would alone" {
  (size, detail_size): (FontSize, FontSize) = each((18, 12), (72, 12), (72, 48))
  (title, details) = (saying("Jig", size), saying("Été", detail_size, gray(240)))
  expect marked_rows(Request { ..tea(), title, details })
    == marked_rows(Request { ..tea(), title }) + marked_rows(Request { ..tea(), title: details })
}

test "a panel is one panel over the whole box, with corners for the title's size" {
  var photo = Grid.filled_by(300, 300, (_, _) => white)
  (title, details) = (saying("Tea at 3", 45), saying("Sunday", 12))
  box = make(edit photo, Request { ..tea(), title, details, backing: :panel }).layout.box
  widths = photo.rows[box.y..box.bottom()].map(row => {
    (row.find_last_where(pixel => pixel == gray(0x76)) else 0) + 1 - (row.find(gray(0x76)) else 0)
  })

  expect widths[0] == box.width - 2 * 10 and widths == widths.reversed()
  expect widths[10..widths.size - 10].all(width => width == box.width)
}

test "a refusal for the details' sake leaves the photo as it was" {
  var photo = noise(140, 70, 0)
  contrast = Contrast { hundredths: 700 }
  in_gray = Request { ..tea_on_sunday(white, gray(128)), contrast, backing: each(Backing.all) }
  in_black = Request { ..tea_on_sunday(white, black), contrast, backing: :panel }
  expect make(edit photo, in_gray) fails :contrast_out_of_reach
  expect make(edit photo, in_black) fails :no_panel_for_both
  expect photo == noise(140, 70, 0)
}

// Returns why there's no banner, or none if there is one.
fn refusal_of(request: Request) -> Refusal? {
  var photo = noise(140, 70, 0)
  _ = make(edit photo, request) catch e { return e }
  none
}

test "a panel's refusal suggests an outline just if an outline would work" (
  inks: [Rgb; 2],
  contrast: Contrast,
) {
  outlined = Request { ..tea_on_sunday(inks[0], inks[1]), contrast }
  paneled = Request { ..outlined, backing: :panel }
  match refusal_of(paneled) {
    none | some(:no_panel_for_both) => expect refusal_of(outlined) is none
    some(other) => expect other is :contrast_out_of_reach and refusal_of(outlined) == other
  }
}

// These sides have margins of 0 to 4.
type Shorter = Int where 30 <= it <= 170

test "a border changes only the unprotected pixels at the edges, and none of the headline's" (
  seed: u8,
  height: Shorter,
  corner: [Near; 2],
  backing: Backing,
  paint: Rgb,
) {
  original = noise(170, height, seed)
  kept = Rect { x: corner[0] - 1, y: corner[1] - 1, width: 9, height: 9 }
  request = Request { ..tea(), protected: [kept], backing }
  var plain = copy original, bordered = copy original
  without = make(edit plain, request)
  design = make(edit bordered, Request { ..request, border: paint })

  width = [0, 1, 1, 2, 2][height / 40]
  has_gap = kept.x < width or kept.y < width
  expect design == Design { ..without, border: Border { color: paint, width, has_gap } }
  for y, row in bordered.rows {
    for x, pixel in row {
      is_at_edge = x < width or y < width or x >= 170 - width or y >= height - width
      expect not (is_at_edge and design.layout.box.contains(x, y))
      expect pixel == if is_at_edge and not kept.contains(x, y) { paint } else { plain.at(x, y) }
    }
  }
}

test "a border fills a margin of one pixel, and covers none of a panel that fills the rest" {
  (width, height) = lettering.Block(["I"]).extent(60)
  request = Request { ..tea(), title: saying("I", 60), backing: :panel, border: black }
  var photo = Grid.filled_by(width + 2, height + 2, (_, _) => white)
  expect make(edit photo, request).layout.box == Rect { x: 1, y: 1, width, height }

  across = photo.rows[height / 2]
  down = photo.rows.map(row => row[width / 2])
  for line in [across, down] {
    expect line[..2] == [black, gray(0x76)] and line[line.size - 2..] == [gray(0x76), black]
  }
}
