import ./color { gray }
import ./grid { Grid }
import ./samples { noise }

fn flat() -> Picture { Grid.filled_by(240, 200, (_, _) => gray(50)) }

fn lay_out(photo: Picture, text: Str, size: FontSize?, protected: List<Rect> = []) -> Layout? {
  choose(photo, Room { frame: photo.bounds(), protected }, Wording(text), size)
}

test "where all is calm, the wording takes as few lines as it can" {
  layout = lay_out(flat(), "Harvest Supper", none)
  expect layout?.size == 20 and layout?.block.lines == ["Harvest Supper"]
}

test "it wraps to stay on a calm strip" {
  grain = noise(240, 200, 0)
  photo = Grid.filled_by(240, 200, (x, y) => if x < 110 { gray(50) } else { grain.at(x, y) })
  expect lay_out(photo, "Harvest Supper", none) is some(layout)
    and layout.block.lines == ["Harvest", "Supper"]
    and layout.box.right() < 110
}

// Returns a photo that's flat in a strip on the left, and has checks elsewhere.
fn with_calm_strip(width: Int) -> Picture {
  Grid.filled_by(240, 200, (x, y) => gray(if x < width { 50 } else { u8((x + y) % 2 * 100) }))
}

// At size 16, this is 195, 105, 93 and 54 pixels wide on one to four lines.
const four_words = "Soup Soup and Soup"

test "the three widest wrappings are compared, and no more" {
  (strip, lines) = each((200, 1), (110, 2), (98, 3), (60, 3))
  expect lay_out(with_calm_strip(strip), four_words, 16)?.block.lines.size == lines
}

test "a wrapping with no room doesn't count as one of the three" {
  in_the_way: List<Rect> = [Rect { x: 180, y: 0, width: 60, height: 200 }]
  expect lay_out(with_calm_strip(60), four_words, 16, in_the_way)?.block.lines.size == 4
}

test "a smaller box doesn't win just by having fewer pixels" {
  // One line takes 145 by 27 pixels, some of them on the busier right. Two take 98 by 52.
  photo =
    Grid.filled_by(240, 200, (x, y) => gray(u8((x + y) % 2 * if x < 110 { 100 } else { 115 })))
  expect lay_out(photo, "Harvest Tea", 20)?.block.lines == ["Harvest", "Tea"]
}

// The rules in NOTES.md, with each wrapping's place left to `Room.calmest`.
fn plain_layout(photo: Picture, room: Room, wording: Wording) -> Layout? {
  busy = placement.busyness(photo)
  var sizes: List<FontSize> = [max(min(photo.width, photo.height) / 10, 12)]
  while sizes.last() is some(last) and last > 12 { sizes.push(max(last * 9 / 10, 12)) }
  for size in sizes {
    placed = wording.wrappings(99).filter_map(lines => {
      block = Block(lines)
      mask = block.mask(size)
      Layout { block, size, box: try room.calmest(busy, mask.width, mask.height) }
    })

    if placed.is_empty() { continue }
    return placed.first_items(3).min_by(layout => {
      F64(busy.total(layout.box)) / F64(layout.box.width * layout.box.height)
    })
  }

  none
}

type Word = a | tea | supper | thanksgiving
type Tenth = Int where 0 <= it <= 9

test "it agrees with a plain version" (words: [Word; 4], strengths: [Tenth; 9], kept: [Tenth; 2]) {
  photo = Grid.filled_by(180, 150, (x, y) => gray(u8((x + y) % 2 * strengths[y / 50 * 3 + x / 60])))
  area = Rect { x: 18 * kept[0], y: 15 * kept[1], width: 90, height: 120 }
  room = Room { frame: photo.bounds(), protected: [area] }
  wording = Wording(words.map(word => word.name).join(" "))
  expect choose(photo, room, wording, none) == plain_layout(photo, room, wording)
}

test "it shrinks to get past a protected area, unless its size is fixed" {
  protected: List<Rect> = [Rect { x: 80, y: 0, width: 160, height: 200 }]
  expect lay_out(flat(), "Harvest Supper", none, protected)?.size == 16  // "Harvest" then takes 79.
  expect lay_out(flat(), "Harvest Supper", 20, protected) is none
}

test "each step takes a tenth off the size" {
  photo = Grid.filled_by(400, 400, (_, _) => gray(50))
  sizes = List.filled_by(29, n => {
    (width, _) = Block(["Supper"]).extent(40 - n)
    lay_out(photo, "Supper", none, [Rect { x: width, y: 0, width: 400, height: 400 }])?.size else 0
  })

  expect Set.of(sizes).keys() == [40, 36, 32, 28, 25, 22, 19, 17, 15, 13, 12]
}

test "a tower of words is tried if it only just fits" {
  words: List<Text> = List.filled(each(2, 7, 30), "Tea")
  (width, height) = Block(words).extent(min_size)
  expect lay_out(noise(width, height, 0), words.join(" "), none)?.block.lines == words
}

test "low marks fit in a photo that's shorter than their lines" {
  expect lay_out(noise(60, 11, 0), "...", none)?.box.height == 11
  expect lay_out(noise(60, 23, 0), ".\n'", none) is some(layout) and layout.box.height <= 23
}

test "there may be no room at any size" {
  expect lay_out(flat(), "Tea", none, [flat().bounds()]) is none
  expect lay_out(flat(), "m".repeat(40), none) is none
  expect lay_out(flat(), "Tea", (1 << 31) - 1) is none
  expect lay_out(noise(1, 1, 0), "Tea", none) is none
}
