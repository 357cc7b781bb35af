import ./color { gray }
import ./grid { Grid }
import ./samples { noise, saying }

fn flat() -> Picture { Grid.filled_by(240, 200, (_, _) => gray(50)) }

fn lay_out(photo: Picture, text: Str, size: FontSize?, protected: List<Rect> = []) -> Layout? {
  choose(photo, Room { frame: photo.bounds(), protected }, saying(text, size))
}

test "where all is calm, the wording takes as few lines as it can" {
  layout = lay_out(flat(), "Harvest Supper", none)
  expect layout?.title_size == 20 and layout?.title.lines == ["Harvest Supper"]
}

test "it wraps to stay on a calm strip" {
  grain = noise(240, 200, 0)
  photo = Grid.filled_by(240, 200, (x, y) => if x < 110 { gray(50) } else { grain.at(x, y) })
  expect lay_out(photo, "Harvest Supper", none) is some(layout)
    and layout.title.lines == ["Harvest", "Supper"]
    and layout.box.right() < 110
}

// Returns a photo that's flat in a strip on the left, and has checks elsewhere.
fn with_calm_strip(width: Int) -> Picture {
  Grid.filled_by(240, 200, (x, y) => gray(if x < width { 50 } else { u8((x + y) % 2 * 100) }))
}

// At size 16, this is 195, 105, 93 and 54 pixels wide on one to four lines.
const four_words = "Soup Soup and Soup"

test "the three widest wrappings are compared, and no more" {
  (strip, lines) = each((200, 1), (110, 2), (98, 3), (60, 3))
  expect lay_out(with_calm_strip(strip), four_words, 16)?.title.lines.size == lines
}

test "a wrapping with no room doesn't count as one of the three" {
  in_the_way: List<Rect> = [Rect { x: 180, y: 0, width: 60, height: 200 }]
  expect lay_out(with_calm_strip(60), four_words, 16, in_the_way)?.title.lines.size == 4
}

test "a smaller box doesn't win just by having fewer pixels" {
  // One line takes 145 by 27 pixels, some of them on the busier right. Two take 98 by 52.
  photo =
    Grid.filled_by(240, 200, (x, y) => gray(u8((x + y) % 2 * if x < 110 { 100 } else { 115 })))
  expect lay_out(photo, "Harvest Tea", 20)?.title.lines == ["Harvest", "Tea"]
}

// The rules in NOTES.md, with each wrapping's place left to `Room.calmest`.
fn plain_layout(photo: Picture, room: Room, wording: Wording) -> Layout? {
  busy = placement.busyness(photo)
  var sizes: List<FontSize> = [max(min(photo.width, photo.height) / 10, 12)]
  while sizes.last() is some(last) and last > 12 { sizes.push(max(last * 9 / 10, 12)) }
  for size in sizes {
    placed = wording.wrappings(99).filter_map(lines => {
      block = Block(lines)
      mask = block.mask(size)
      Layout {
        title: block,
        title_size: size,
        details: none,
        box: try room.calmest(busy, mask.width, mask.height),
      }
    })

    if placed.is_empty() { continue }
    return placed.first_items(3).min_by(layout => {
      F64(busy.total(layout.box)) / F64(layout.box.width * layout.box.height)
    })
  }

  none
}

type Word = a | tea | supper | thanksgiving
type Tenth = Int where 0 <= it <= 9

test "it agrees with a plain version" (words: [Word; 4], strengths: [Tenth; 9], kept: [Tenth; 2]) {
  photo = Grid.filled_by(180, 150, (x, y) => gray(u8((x + y) % 2 * strengths[y / 50 * 3 + x / 60])))
  area = Rect { x: 18 * kept[0], y: 15 * kept[1], width: 90, height: 120 }
  room = Room { frame: photo.bounds(), protected: [area] }
  title = saying(words.map(word => word.name).join(" "))
  expect choose(photo, room, title) == plain_layout(photo, room, title.wording)
}

test "it shrinks to get past a protected area, unless its size is fixed" {
  protected: List<Rect> = [Rect { x: 80, y: 0, width: 160, height: 200 }]

  // "Harvest" then takes 79.
  expect lay_out(flat(), "Harvest Supper", none, protected)?.title_size == 16
  expect lay_out(flat(), "Harvest Supper", 20, protected) is none
}

test "each step takes a tenth off the size" {
  photo = Grid.filled_by(400, 400, (_, _) => gray(50))
  sizes = List.filled_by(29, n => {
    (width, _) = Block(["Supper"]).extent(40 - n)
    lay_out(photo, "Supper", none, [Rect { x: width, y: 0, width: 400, height: 400 }])?.title_size
      else 0
  })

  expect Set.of(sizes).keys() == [40, 36, 32, 28, 25, 22, 19, 17, 15, 13, 12]
}

test "a tower of words is tried if it only just fits" {
  words: List<Text> = List.filled(each(2, 7, 30), "Tea")
  (width, height) = Block(words).extent(min_size)
  expect lay_out(noise(width, height, 0), words.join(" "), none)?.title.lines == words
}

test "low marks fit in a photo that's shorter than their lines" {
  expect lay_out(noise(60, 11, 0), "...", none)?.box.height == 11
  expect lay_out(noise(60, 23, 0), ".\n'", none) is some(layout) and layout.box.height <= 23
}

test "there may be no room at any size" {
  expect lay_out(flat(), "Tea", none, [flat().bounds()]) is none
  expect lay_out(flat(), "m".repeat(40), none) is none
  expect lay_out(flat(), "Tea", (1 << 31) - 1) is none
  expect lay_out(noise(1, 1, 0), "Tea", none) is none
}

fn lay_out_notice(
  photo: Picture,
  title: Str,
  details: Str,
  size: FontSize?,
  detail_size: FontSize? = none,
  protected: List<Rect> = [],
) -> Layout? {
  room = Room { frame: photo.bounds(), protected }
  choose(photo, room, saying(title, size), saying(details, detail_size))
}

fn right_of(x: Length) -> List<Rect> { [Rect { x, y: 0, width: 400, height: 400 }] }

test "the title wraps to reach a calmer place, but its details don't" {
  layout = lay_out_notice(with_calm_strip(90), "Harvest Supper", "Sunday at 4 pm", 18)
  expect layout?.title.lines == ["Harvest", "Supper"]
  expect layout?.details?.block.lines == ["Sunday at 4 pm"]
}

test "the details wrap only if no wrapping of the title leaves them room" {
  // On one line, the details have 105 pixels of ink, and the box adds 6 on each side.
  (free, lines) = each((117, 1), (116, 2))
  layout = lay_out_notice(flat(), "Harvest Supper", "Sunday at 4 pm", 18, protected: right_of(free))
  expect layout?.title.lines.size == 2 and layout?.details?.block.lines.size == lines
}

test "the details wrap before the title shrinks" {
  layout = lay_out_notice(flat(), "Tea", "Sunday at 4 pm", none, protected: right_of(100))
  expect layout?.title_size == 20 and layout?.details?.block.lines == ["Sunday", "at 4 pm"]
}

test "a title starts at its least size, if that's over a tenth of the photo" {
  expect lay_out_notice(noise(100, 100, 0), "Tea", "at 4", none)?.title_size == 18
  expect lay_out_notice(flat(), "Tea", "at 4", none, 17)?.title_size == 26
}

test "a title with details shrinks by the usual steps, and stops at its least size" {
  (detail_size, expected): (FontSize?, List<Int>) =
    each((none, [40, 36, 32, 28, 25, 22, 19, 18, 0]), (17, [40, 36, 32, 28, 26, 0]))
  photo = Grid.filled_by(400, 400, (_, _) => gray(50))
  sizes = List.filled_by(29, n => {
    (width, _) = Block(["Supper"]).extent(40 - n)
    lay_out_notice(photo, "Supper", "at 4", none, detail_size, right_of(width))?.title_size else 0
  })

  expect Set.of(sizes).keys() == expected
}

test "details can leave no room" {
  expect lay_out_notice(flat(), "Tea", "m".repeat(40), none) is none
  expect lay_out_notice(flat(), "Tea", "a\n".repeat(40), none) is none
  expect lay_out_notice(flat(), "Tea", "at 4", none, each(200, 1 << 30, (1 << 31) - 1)) is none
}

// Returns the size of a block's ink, from its mask.
fn plain_ink(block: Block, size: FontSize) -> (Int, Int) {
  mask = block.mask(size)
  (mask.width - size / 3 * 2, mask.height - size / 3 * 2)
}

// The rules in NOTES.md for a title with details.
fn plain_notice(photo: Picture, room: Room, title: Wording, details: PartRequest) -> Layout? {
  busy = placement.busyness(photo)
  least = if details.fixed_size is some(size) { (3 * size + 1) / 2 } else { 18 }
  var sizes: List<FontSize> = [max(min(photo.width, photo.height) / 10, least)]
  while sizes.last() is some(last) and last > least { sizes.push(max(last * 9 / 10, least)) }
  for size in sizes {
    for detail_lines in details.wording.wrappings(99) {
      under = DetailBlock { block: Block(detail_lines), fixed_size: details.fixed_size }
      lower = plain_ink(under.block, details.fixed_size else max(size / 2, 12))
      placed = title.wrappings(99).filter_map(lines => {
        upper = plain_ink(Block(lines), size)
        width = max(upper.0, lower.0) + size / 3 * 2
        height = upper.1 + size / 2 + lower.1 + size / 3 * 2
        Layout {
          title: Block(lines),
          title_size: size,
          details: under,
          box: try room.calmest(busy, width, height),
        }
      })

      if placed.is_empty() { continue }
      return placed.first_items(3).min_by(layout => {
        F64(busy.total(layout.box)) / F64(layout.box.width * layout.box.height)
      })
    }
  }

  none
}

type SmallSize = FontSize where it <= 20

test "with details, it agrees with a plain version" (
  words: [Word; 7],
  fixed_size: SmallSize?,
  strengths: [Tenth; 9],
  kept: [Tenth; 2],
) {
  photo =
    Grid.filled_by(300, 270, (x, y) => gray(u8((x + y) % 2 * strengths[y / 90 * 3 + x / 100])))
  area = Rect { x: 30 * kept[0], y: 27 * kept[1], width: 150, height: 200 }
  room = Room { frame: photo.bounds(), protected: [area] }
  title = saying(words[..4].map(word => word.name).join(" "))
  details = saying(words[4..].map(word => word.name).join(" "), fixed_size)
  expect choose(photo, room, title, details) == plain_notice(photo, room, title.wording, details)
}
