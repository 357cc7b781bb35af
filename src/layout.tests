import ./color { gray }
import ./grid { Grid }
import ./samples { noise, saying }

fn flat() -> Picture { Grid.filled_by(240, 200, (_, _) => gray(50)) }

fn lay_out(
  photo: Picture,
  title: PartRequest,
  details: PartRequest? = none,
  protected: List<Rect> = [],
) -> Layout? {
  choose(photo, Room { frame: photo.bounds(), protected }, title, details)
}

fn right_of(x: Length) -> List<Rect> { [Rect { x, y: 0, width: 400, height: 400 }] }

test "where all is calm, the wording takes as few lines as it can" {
  layout = lay_out(flat(), saying("Harvest Supper"))
  expect layout?.title_size == 20 and layout?.title.lines == ["Harvest Supper"]
}

test "it wraps to stay on a calm strip" {
  grain = noise(240, 200, 0)
  photo = Grid.filled_by(240, 200, (x, y) => if x < 110 { gray(50) } else { grain.at(x, y) })
  expect lay_out(photo, saying("Harvest Supper")) is some(layout)
    and layout.title.lines == ["Harvest", "Supper"]
    and layout.box.right() < 110
}

// Returns a photo that's flat in a strip on the left, and has checks elsewhere.
fn with_calm_strip(width: Int) -> Picture {
  Grid.filled_by(240, 200, (x, y) => gray(if x < width { 50 } else { u8((x + y) % 2 * 100) }))
}

// At size 16, this is 195, 105, 93 and 54 pixels wide on one to four lines.
const four_words = "Soup Soup and Soup"

test "the three widest wrappings are compared, and no more" {
  (strip, lines) = each((200, 1), (110, 2), (98, 3), (60, 3))
  expect lay_out(with_calm_strip(strip), saying(four_words, 16))?.title.lines.size == lines
}

test "a wrapping with no room doesn't count as one of the three" {
  in_the_way: List<Rect> = [Rect { x: 180, y: 0, width: 60, height: 200 }]
  expect lay_out(with_calm_strip(60), saying(four_words, 16), none, in_the_way)?.title.lines.size
    == 4
}

test "a smaller box doesn't win just by having fewer pixels" {
  // One line takes 145 by 27 pixels, some of them on the busier right. Two take 98 by 52.
  photo =
    Grid.filled_by(240, 200, (x, y) => gray(u8((x + y) % 2 * if x < 110 { 100 } else { 115 })))
  expect lay_out(photo, saying("Harvest Tea", 20))?.title.lines == ["Harvest", "Tea"]
}

test "it shrinks to get past a protected area, unless its size is fixed" {
  protected: List<Rect> = [Rect { x: 80, y: 0, width: 160, height: 200 }]

  // "Harvest" then takes 79.
  expect lay_out(flat(), saying("Harvest Supper"), none, protected)?.title_size == 16
  expect lay_out(flat(), saying("Harvest Supper", 20), none, protected) is none
}

// Returns the title's sizes as the room for it narrows, with 0 for no room.
fn sizes_as_room_narrows(details: PartRequest?) -> List<Int> {
  photo = Grid.filled_by(400, 400, (_, _) => gray(50))
  sizes = List.filled_by(29, n => {
    (width, _) = Block(["Supper"]).extent(40 - n)
    lay_out(photo, saying("Supper"), details, right_of(width))?.title_size else 0
  })

  Set.of(sizes).keys()
}

test "each step takes a tenth off the size" {
  expect sizes_as_room_narrows(none) == [40, 36, 32, 28, 25, 22, 19, 17, 15, 13, 12]
}

test "a tower of words is tried if it only just fits" {
  words: List<Text> = List.filled(each(2, 7, 30), "Tea")
  (width, height) = Block(words).extent(min_size)
  expect lay_out(noise(width, height, 0), saying(words.join(" ")))?.title.lines == words
}

test "low marks fit in a photo that's shorter than their lines" {
  expect lay_out(noise(60, 11, 0), saying("..."))?.box.height == 11
  expect lay_out(noise(60, 23, 0), saying(".\n'")) is some(layout) and layout.box.height <= 23
}

test "there may be no room at any size" {
  expect lay_out(flat(), saying("Tea"), none, [flat().bounds()]) is none
  expect lay_out(flat(), saying("m".repeat(40))) is none
  expect lay_out(flat(), saying("Tea", (1 << 31) - 1)) is none
  expect lay_out(noise(1, 1, 0), saying("Tea")) is none
}

test "the title wraps to reach a calmer place, but its details don't" {
  layout = lay_out(with_calm_strip(90), saying("Harvest Supper", 18), saying("Sunday at 4 pm"))
  expect layout?.title.lines == ["Harvest", "Supper"]
  expect layout?.details?.block.lines == ["Sunday at 4 pm"]
}

test "the details wrap only if no wrapping of the title leaves them room" {
  // On one line, the details have 105 pixels of ink, and the box adds 6 on each side.
  (free, lines) = each((117, 1), (116, 2))
  layout = lay_out(flat(), saying("Harvest Supper", 18), saying("Sunday at 4 pm"), right_of(free))
  expect layout?.title.lines.size == 2 and layout?.details?.block.lines.size == lines
}

test "the details wrap before the title shrinks" {
  layout = lay_out(flat(), saying("Tea"), saying("Sunday at 4 pm"), right_of(100))
  expect layout?.title_size == 20 and layout?.details?.block.lines == ["Sunday", "at 4 pm"]
}

test "a title starts at its least size, if that's over a tenth of the photo" {
  expect lay_out(noise(100, 100, 0), saying("Tea"), saying("at 4"))?.title_size == 18
  expect lay_out(flat(), saying("Tea"), saying("at 4", 17))?.title_size == 26
}

test "a title with details shrinks by the usual steps, and stops at its least size" {
  (detail_size, expected): (FontSize?, List<Int>) =
    each((none, [40, 36, 32, 28, 25, 22, 19, 18, 0]), (17, [40, 36, 32, 28, 26, 0]))
  expect sizes_as_room_narrows(saying("at 4", detail_size)) == expected
}

test "details can leave no room" {
  expect lay_out(flat(), saying("Tea"), saying("m".repeat(40))) is none
  expect lay_out(flat(), saying("Tea"), saying("a\n".repeat(40))) is none
  expect lay_out(flat(), saying("Tea"), saying("at 4", each(200, 1 << 30, (1 << 31) - 1))) is none
}

// Returns the size of a block's ink, from its mask.
fn plain_ink(block: Block, size: FontSize) -> (Int, Int) {
  mask = block.mask(size)
  (mask.width - size / 3 * 2, mask.height - size / 3 * 2)
}

// Returns the size of the headline's box, from each part's mask.
fn plain_box(title: Block, details: DetailBlock?, size: FontSize) -> (Int, Int) {
  upper = title.mask(size)
  under = details else return (upper.width, upper.height)
  (width, height) = plain_ink(under.block, under.fixed_size else max(size / 2, 12))
  (max(upper.width, width + size / 3 * 2), upper.height + size / 2 + height)
}

// The rules in README.md and NOTES.md, with each wrapping's place left to `Room.calmest`.
fn plain_layout(photo: Picture, room: Room, title: Wording, details: PartRequest?) -> Layout? {
  busy = placement.busyness(photo)
  var least = 12, detail_blocks: List<DetailBlock?> = [none]
  if details is some(wanted) {
    least = if wanted.fixed_size is some(size) { (3 * size + 1) / 2 } else { 18 }
    detail_blocks = wanted.wording.wrappings(99).map(lines => {
      some(DetailBlock { block: Block(lines), fixed_size: wanted.fixed_size })
    })
  }

  var sizes: List<FontSize> = [max(min(photo.width, photo.height) / 10, least)]
  while sizes.last() is some(last) and last > least { sizes.push(max(last * 9 / 10, least)) }
  for size in sizes {
    for under in detail_blocks {
      placed = title.wrappings(99).filter_map(lines => {
        (width, height) = plain_box(Block(lines), under, size)
        box = try room.calmest(busy, width, height)
        Layout { title: Block(lines), title_size: size, details: under, box }
      })

      if placed.is_empty() { continue }
      return placed.first_items(3).min_by(layout => {
        F64(busy.total(layout.box)) / F64(layout.box.width * layout.box.height)
      })
    }
  }

  none
}

type Word = a | tea | supper | thanksgiving
type Tenth = Int where 0 <= it <= 9

test "it agrees with a plain version" (words: [Word; 4], strengths: [Tenth; 9], kept: [Tenth; 2]) {
  photo = Grid.filled_by(180, 150, (x, y) => gray(u8((x + y) % 2 * strengths[y / 50 * 3 + x / 60])))
  area = Rect { x: 18 * kept[0], y: 15 * kept[1], width: 90, height: 120 }
  room = Room { frame: photo.bounds(), protected: [area] }
  title = saying(words.map(word => word.name).join(" "))
  expect choose(photo, room, title) == plain_layout(photo, room, title.wording, none)
}

type SmallSize = FontSize where it <= 20

test "with details, it agrees with a plain version" (
  words: [Word; 7],
  fixed_size: SmallSize?,
  strengths: [Tenth; 9],
  kept: [Tenth; 2],
) {
  photo =
    Grid.filled_by(300, 270, (x, y) => gray(u8((x + y) % 2 * strengths[y / 90 * 3 + x / 100])))
  area = Rect { x: 30 * kept[0], y: 27 * kept[1], width: 150, height: 200 }
  room = Room { frame: photo.bounds(), protected: [area] }
  title = saying(words[..4].map(word => word.name).join(" "))
  details = saying(words[4..].map(word => word.name).join(" "), fixed_size)
  expect choose(photo, room, title, details) == plain_layout(photo, room, title.wording, details)
}
