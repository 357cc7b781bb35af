// These tests run the real main on a simulated machine.
import shlex
import server/scenarios { CommandResult, check_all_or_nothing, read_file_bytes, run_command }
import ./color { gray }
import ./formats/ppm
import ./grid { Grid, Length, Picture }
import ./refusal { Refusal }

fn flat(level: u8) -> Picture { Grid.filled_by(80, 60, (_, _) => gray(level)) }

fn wall(width: Length = 200, height: Length = 110) -> Picture {
  Grid.filled_by(width, height, (_, y) => gray(if y < 50 { 126 } else { 40 }))
}

// This one's border is 2 pixels wide.
fn narrow_wall() -> Picture { wall(160, 120) }

fn with_photos(scene: fn()) {
  scenarios.run(main, autostart: false, files: [("notes.txt", "hello")], () => {
    scenarios.write_file("snow.ppm", ppm.encode(flat(255)))
    scenarios.write_file("night.ppm", ppm.encode(flat(20)))
    scenarios.write_file("wall.ppm", ppm.encode(wall()))
    scene()
  })
}

// Runs a scene with just this picture, as photo.ppm.
fn with_photo(photo: Picture, scene: fn()) {
  scenarios.run(main, autostart: false, () => {
    scenarios.write_file("photo.ppm", ppm.encode(photo))
    scene()
  })
}

// Checks that a run exits with this code, and prints and writes nothing. Returns its message.
fn refused(arguments: Str, exit_code: Int) -> Text {
  ran = run_command(arguments)
  expect ran.exit_code == exit_code and ran.stdout == ""
  expect read_file_bytes("out.png") is none and read_file_bytes("out.ppm") is none
  ran.stderr
}

fn saved(name: Str) -> Picture { picture_file.decode(read_file_bytes(name) else []) }

test "a dark photo needs no shading" with scenarios {
  with_photos(() => {
    expect run_command("night.ppm Tea -o out.ppm")
      == CommandResult { stdout: "size 12 in 24,21,32,17, no shading\n" }
    pixels = saved("out.ppm").rows.flatten()
    expect pixels.has(color.white) and pixels.all(pixel => pixel.green >= 20)
  })
}

test "the options decide the shading" with scenarios {
  (options, shading, darkest) = each(
    ("", "dark outline at opacity 137/255", 0x76),
    ("--contrast 7", "dark outline at opacity 166/255", 0x59),
    ("--shading panel", "dark panel at opacity 137/255", 0x76),
    ("--color black", "no shading", 0),
    ("--color 102030", "no shading", 0x20),
  )
  with_photos(() => {
    expect run_command("snow.ppm Tea -o out.ppm {options}")
      == CommandResult { stdout: "size 12 in 24,21,32,17, {shading}\n" }
    expect saved("out.ppm").rows.flatten().map(pixel => Int(pixel.green)).min() == darkest
  })
}

test "the headline keeps off every protected area" with scenarios {
  with_photos(() => {
    expect run_command("night.ppm Tea -o out.ppm -k 0,0,80,30 -k 0,0,40,60").stdout
      == "size 12 in 40,30,32,17, no shading\n"
  })
}

// Returns how many separate bands of rows have ink, on the night photo.
fn lines_in(banner: Picture) -> Int {
  banner.rows.chunks_by(row => row.has(color.white)).count(band => band[0].has(color.white))
}

test "each LINE starts a line, even if it would fit on the one before" with scenarios {
  (wording, lines) = each(("'I I I'", 1), ("I 'I I'", 2), ("'I\nI I'", 2), ("I I I", 3))
  with_photos(() => {
    expect run_command("night.ppm {wording} -o out.ppm").exit_code == 0
    expect lines_in(saved("out.ppm")) == lines
  })
}

test "the LINEs go from the top down" with scenarios {
  with_photos(() => {
    expect run_command("night.ppm I IIII -o out.ppm").exit_code == 0
    inked =
      saved("out.ppm").rows.map(row => row.count(pixel => pixel == color.white)).filter(n => n > 0)
    expect inked[0] < inked[inked.size - 1]
  })
}

test "a fixed size is used, and the name decides the format" with scenarios {
  (name, signature) = each(("out.ppm", "P6"), ("OUT.PNG", "PNG"))
  with_photos(() => {
    expect run_command("night.ppm Tea --size 24 -o {name}")
      == CommandResult { stdout: "size 24 in 8,13,63,34, no shading\n" }
    expect (read_file_bytes(name) else [])[..4].contains(signature)
  })
}

test "a refusal says why, and writes nothing" with scenarios {
  (arguments, message) = each(
    ("gone.ppm Tea", "\"gone.ppm\": no such file or folder"),
    ("notes.txt Tea", "the photo isn't a JPEG, PNG or binary PPM picture"),
    ("snow.ppm ' '", "the title is blank"),
    ("snow.ppm Tea ☕", "the font has no '☕' (U+2615), in the word '☕'"),
    ("snow.ppm Tea -k 0,60,9,9", "the protected area 0,60,9,9 covers none of the 80x60 photo"),
    ("snow.ppm Tea --size 50", "{Refusal.no_room}"),
    ("snow.ppm Tea --color 808080 --contrast 7", "{Refusal.contrast_out_of_reach}"),
  )
  with_photos(() => {
    expect refused("{arguments} -o out.ppm", 1) == "banner: {message}\n"
  })
}

test "a wrong option exits with 2" with scenarios {
  option = each("-o out.jpg", "-o ppm", "--size 11", "--contrast 22", "--color red", "-k 1,2,3")
  with_photos(() => {
    expect refused("snow.ppm Tea -o out.ppm {option}", 2).starts_with("banner: ")
  })
}

test "the photo is never overwritten" with scenarios {
  with_photos(() => {
    expect refused("snow.ppm Tea -o ./snow.ppm", 1) == "banner: {WouldOverwrite {}}\n"
    expect saved("snow.ppm") == flat(255)
  })
}

test "whatever fails, last week's banner or the new one is left" with scenarios {
  with_photos(() => {
    expect run_command("night.ppm Old -o out.ppm").exit_code == 0
    check_all_or_nothing("snow.ppm New -o out.ppm")
  })
}

// Makes a banner of the wall, and checks what's printed and that nothing changes outside the box.
fn wall_banner(arguments: Str, printed: Str) -> Picture {
  expect run_command("wall.ppm {arguments} -o out.png") == CommandResult { stdout: printed }
  box = Rect.read(printed.words().list()[3].trim_suffix(",")) else panic("a box is printed")
  banner = saved("out.png")
  expect changes(banner).all(((x, y)) => box.contains(x, y))
  banner
}

// Returns the positions of the pixels that aren't the wall's, in these rows.
fn changes(banner: Picture, top: Int = 0, bottom: Int = 110) -> List<(Int, Int)> {
  original = wall()
  var found = List<(Int, Int)>()
  for y in top..bottom {
    for x in 0..banner.width {
      if banner.at(x, y) != original.at(x, y) { found.push((x, y)) }
    }
  }

  found
}

// Returns the positions of the ink of some lines, if it starts at x and y.
fn ink_of(lines: List<Text>, size: FontSize, x: Int, y: Int, least: u8 = 1) -> List<(Int, Int)> {
  var found = List<(Int, Int)>()
  for down, row in lettering.Block(lines).mask(size).rows {
    for across, covered in row {
      if covered >= least { found.push((x + across - size / 3, y + down - size / 3)) }
    }
  }

  found
}

fn levels(banner: Picture, positions: [(Int, Int)]) -> List<u8> {
  Set.of(positions.map(((x, y)) => banner.at(x, y).green)).keys()
}

test "details go under the title, and on a dark wall only their letters are painted"
    with scenarios {
  with_photos(() => {
    banner = wall_banner(
      "Fête --detail 'Sat 3 May'",
      "size 18 in 60,50,79,48, no shading\ndetails at size 12, no shading\n",
    )
    expect lettering.Block(["Fête"]).ink_extent(18) == (43, 15)
    expect lettering.Block(["Sat 3 May"]).ink_extent(12) == (67, 12)
    expect changes(banner) == ink_of(["Fête"], 18, 78, 56) + ink_of(["Sat 3 May"], 12, 66, 80)
  })
}

const fete = "Fête -d 'Sat 3 May' -d 'Entry £2' --size 31"

test "only the part that needs an outline gets one" with scenarios {
  with_photos(() => {
    banner = wall_banner(
      fete,
      "size 31 in 48,8,103,94, dark outline at opacity 16/255\ndetails at size 15, no shading\n",
    )
    expect levels(banner, changes(banner, bottom: 50)).min() == 118
    expect changes(banner, top: 50) == ink_of(["Sat 3 May", "Entry £2"], 15, 58, 59)
  })
}

test "one panel lies behind both parts" with scenarios {
  shading = "dark panel at opacity 16/255"
  with_photos(() => {
    banner = wall_banner(
      "{fete} --shading panel",
      "size 31 in 48,8,103,94, {shading}\ndetails at size 15, {shading}\n",
    )
    for y in 44..59 {
      expect banner.rows[y][48..151] == List.filled(103, gray(if y < 50 { 118 } else { 37 }))
    }
  })
}

test "each part has its own color and its own shade" with scenarios {
  with_photos(() => {
    banner = wall_banner(
      "Fête -d 'Sat 3 May' --detail-size 17 --detail-color black --contrast 7",
      "size 26 in 45,21,110,68, dark outline at opacity 74/255\n"
        + "details at size 17, pale outline at opacity 129/255\n",
    )

    // The title's ink is 63 by 22, so it has 23 pixels of the box on its left.
    expect levels(banner, ink_of(["Fête"], 26, 68, 29, least: 255)) == [255]
    expect levels(banner, ink_of(["Sat 3 May"], 17, 53, 64, least: 255)) == [0]
  })
}

test "details wrap to keep off a protected area" with scenarios {
  with_photos(() => {
    banner = wall_banner(
      "Tea -d 'Sunday at 4 pm' -k 0,0,100,110",
      "size 18 in 100,24,63,62, dark outline at opacity 16/255\ndetails at size 12, no shading\n",
    )
    expect changes(banner, top: 50) == ink_of(["Sunday", "at 4 pm"], 12, 106, 53)
    expect changes(banner).all(((x, _)) => x >= 100)
  })
}

test "the details have the title's color unless they're given one" with scenarios {
  with_photos(() => {
    expect run_command("wall.ppm Fête -d 'Sat 3 May' --color ffe9a8 -o out.png").exit_code == 0
    expect levels(saved("out.png"), ink_of(["Sat 3 May"], 12, 66, 80, least: 255)) == [0xe9]
  })
}

test "details are trimmed and broken into lines as LINEs are" with scenarios {
  details = each("-d ' Sat  3 May\nEntry £2\n'", "-d '' -d 'Sat 3 May ' --detail 'Entry £2'")
  with_photos(() => {
    expect run_command("wall.ppm {fete} -o plain.png").exit_code == 0
    expect run_command("wall.ppm Fe\u{302}te {details} --size 31 -o out.png").exit_code == 0
    expect saved("out.png") == saved("plain.png")
  })
}

test "a notice that's refused says why, and writes nothing" with scenarios {
  (arguments, message) = each(
    ("Tea -d ' '", "the details are blank"),
    ("' ' -d Sunday", "the title is blank"),
    ("Tea -d ☕", "the font has no '☕' (U+2615), in the word '☕'"),
    ("Tea -d Sunday -k 0,48,200,62", "{Refusal.no_room}"),
    ("Tea -d Sunday --detail-size 2147483647", "{Refusal.no_room}"),
    ("Tea -d Sunday --detail-color 808080 --contrast 7", "{Refusal.contrast_out_of_reach}"),
    (
      "Fête -d 'Sat 3 May' --detail-color 777777 --contrast 7 --shading panel",
      "{Refusal.contrast_out_of_reach}",
    ),
    (
      "Fête -d 'Sat 3 May' --color 777777 --detail-color white --contrast 7 --shading panel",
      "{Refusal.contrast_out_of_reach}",
    ),
    (
      "Fête -d 'Sat 3 May' --detail-color black --contrast 7 --shading panel",
      "no panel gives both colors that contrast: try --shading outline",
    ),
  )
  with_photos(() => {
    expect refused("wall.ppm {arguments} -o out.png", 1) == "banner: {message}\n"
  })
}

test "a wrong option for details is named, and writes nothing" with scenarios {
  (arguments, name) = each(
    ("Fête -d 'Sat 3 May' --size 25 --detail-size 17", "--size"),
    ("Tea -d Sunday --size 17", "--size"),
    ("Tea -d Sunday --size 2147483647 --detail-size 2147483647", "--size"),
    ("Tea -d Sunday --detail-size 11", "--detail-size"),
    ("Tea -d Sunday --detail-color red", "--detail-color"),
    ("Tea --detail-size 12", "--detail-size"),
    ("Tea --detail-color white", "--detail-color"),
    ("-d Sunday", "LINE"),
  )
  with_photos(() => {
    expect refused("wall.ppm {arguments} -o out.png", 2).contains(name)
  })
}

test "a notice can be just as small as the rules allow, and only just fit" with scenarios {
  options = each("--size 18", "--size 26 --detail-size 17", "-k 0,49,200,61")
  with_photos(() => {
    expect run_command("wall.ppm Tea -d Sunday {options} -o out.png").exit_code == 0
  })
}

// Returns the picture with this many of its outermost rows and columns in one color.
fn framed(picture: Picture, width: Length, paint: Rgb) -> Picture {
  inside = Rect {
    x: width,
    y: width,
    width: picture.width - 2 * width,
    height: picture.height - 2 * width,
  }

  Grid.filled_by(picture.width, picture.height, (x, y) => {
    if inside.contains(x, y) { picture.at(x, y) } else { paint }
  })
}

test "a border is painted over the outermost pixels, and the rest is as without it" with scenarios {
  panel = "dark panel at opacity 16/255"
  (photo, arguments, name, width, printed): (Picture, Text, Text, Length, Text) = each(
    (narrow_wall(), "Fête", "ffe9a8", 2, "size 12 in 61,51,37,18, no shading\n"),
    (
      narrow_wall(),
      "{fete} --shading panel",
      "black",
      2,
      "size 31 in 28,13,103,94, {panel}\ndetails at size 15, {panel}\n",
    ),
    (wall(119, 130), "'Tea at 4'", "white", 1, "size 12 in 28,56,63,17, no shading\n"),
    (wall(100, 39), "Tea", "white", 0, "size 12 in 34,11,32,17, dark outline at opacity 16/255\n"),
  )
  paint = Rgb.read(name) else panic("it's a color")
  with_photo(photo, () => {
    expect run_command("photo.ppm {arguments} -o plain.png") == CommandResult { stdout: printed }
    expect run_command("photo.ppm {arguments} --border {name} -o out.png")
      == CommandResult { stdout: "{printed}border at width {width}\n" }
    expect saved("out.png") == framed(saved("plain.png"), width, paint)
  })
}

const gap = ", with a gap at a protected area"

test "a border has a gap where a protected area reaches the edge" with scenarios {
  with_photos(() => {
    expect run_command("night.ppm Tea -k 0,0,10,99 --border white -o out.ppm")
      == CommandResult { stdout: "size 12 in 24,21,32,17, no shading\nborder at width 1{gap}\n" }
    banner = saved("out.ppm")
    expect banner.rows.all(row => row[..10] == List.filled(10, gray(20)) and row[79] == color.white)
    expect banner.rows[each(0, 59)][10..] == List.filled(70, color.white)
  })
}

test "a gap is reported just if a pixel of the border is left out" with scenarios {
  (area, left_out, ending) =
    each(("60,90,40,30", 80, gap), ("60,90,1,29", 1, gap), ("60,90,40,28", 0, ""))
  with_photo(narrow_wall(), () => {
    expect run_command("-o out.png photo.ppm Fête --border white -k {area}")
      == CommandResult { stdout: "size 12 in 61,51,37,18, no shading\nborder at width 2{ending}\n" }
    bottom = saved("out.png").rows[118..].flatten()
    expect bottom.count(pixel => pixel == gray(40)) == left_out
    expect bottom.count(pixel => pixel == color.white) == 2 * 160 - left_out
  })
}

test "a run with a border that's refused says why, and writes nothing" with scenarios {
  (arguments, exit_code, reason): (Text, Int, Text) = each(
    ("--border gold", 2, "--border"),
    ("--border ''", 2, "--border"),
    (
      "-d 'Sat 3 May' --color 777777 --detail-color white --contrast 7 --shading panel --border black",
      1,
      "{Refusal.contrast_out_of_reach}",
    ),
  )
  with_photo(narrow_wall(), () => {
    expect refused("photo.ppm Fête {arguments} -o out.png", exit_code).contains(reason)
  })
}

test "a second value for --keep or --detail isn't taken for a LINE" with scenarios {
  (arguments, advice) = each(
    ("Fair -k 10,10,20,20 50,50,60,40", "each area needs its own --keep"),
    ("Fair -d Sat -k 10,10,20,20 50,50,60,40", "each area needs its own --keep"),
    ("Fête -d 'Sat 3 May' 'Parish hall'", "each detail needs its own --detail"),
  )
  with_photos(() => {
    expect refused("-o out.png wall.ppm {arguments}", 2).contains(advice)
  })
}

test "after --, any LINE is part of the title" with scenarios {
  with_photo(narrow_wall(), () => {
    expect run_command("-o out.png photo.ppm -d Sat -- 1,2,3,4 -dogs") == CommandResult {
      stdout: "size 18 in 40,24,80,71, dark outline at opacity 16/255\n"
        + "details at size 12, no shading\n",
    }
  })
}

table Phrase   | text: Str                    | is_area: Bool = false {
  word         | "Tea"
  negative     | "-1,2,3,4"
  bullet       | "- 4"
  three        | "1,2,3"
  five         | "1,2,3,4,5"
  gap          | "1,,3,4"
  fraction     | "1,2,3,4.5"
  spaced       | "1, 2, 3, 4"
  area         | "1,2,30,04"                  | true
  padded_area  | " 1,2,3,4\r"                 | true
  too_far_area | "1,2,3,99999999999999999999" | true
}

table Setting | typed: Str {
  keep        | "-k 0,0,9,9"
  joined_keep | "-k0,0,9,9"
  long_keep   | "--keep 0,0,9,9"
  color       | "--color=ffe9a8"
}

table DetailName | typed: Str {
  short          | "-d "
  long           | "--detail "
  joined         | "--detail="
}

type Piece = line(Phrase) | detail(DetailName, Phrase) | setting(Setting)
type Pieces = List<Piece> where it.size <= 5
type LastLines = List<Phrase> where it.size <= 2

fn Piece.typed(self) -> Text {
  match self {
    :line(phrase) => shlex.quote(phrase.text)
    :detail(name, phrase) => name.typed + shlex.quote(phrase.text)
    :setting(setting) => setting.typed
  }
}

// Returns the option that the owner's rules say a refusal should name, if there's one.
fn option_to_repeat(pieces: [Piece]) -> Text? {
  if pieces.any(piece => piece is :line(phrase) and phrase.is_area) { return "--keep" }
  first = try pieces.find_where(piece => piece is :line(_))
  last = try pieces.find_last_where(piece => piece is :line(_))
  if pieces[first..last].any(piece => piece is :detail(_, _)) { "--detail" } else { none }
}

test "in any order, arguments are refused or mean what they would with the LINEs after --" (
  pieces: Pieces,
  photo_at: u8,
  last_lines: LastLines,
) with scenarios {
  first_line = pieces.find_where(piece => piece is :line(_)) else pieces.size
  var typed = pieces.map(piece => piece.typed())
  typed.insert(photo_at % (first_line + 1), "photo.ppm")
  ending = shlex.join(last_lines.map(phrase => phrase.text))
  if last_lines.size > 0 { typed.push("-- {ending}") }
  arguments = "-o out.png {typed.join(" ")}"

  options = pieces.filter(piece => piece is not :line(_)).map(piece => piece.typed()).join(" ")
  lines = pieces.filter(piece => piece is :line(_)).map(piece => piece.typed()).join(" ")
  with_photo(wall(height: 190), () => {
    if option_to_repeat(pieces) is some(name) {
      expect refused(arguments, 2).contains("needs its own {name}")
    } else {
      expect run_command(arguments)
        == run_command("-o plain.png {options} -- photo.ppm {lines} {ending}")
      expect read_file_bytes("out.png") == read_file_bytes("plain.png")
    }
  })
}

test "a LINE that starts with -d isn't taken for a detail" with scenarios {
  arguments = each("Fair '-dogs welcome'", "'-dogs welcome'", "Fair -dogs --size 12", "Fair -d=x")
  with_photos(() => {
    expect refused("-o out.png wall.ppm {arguments}", 2).contains("put -- before it")
  })
}

test "a LINE that starts with -o isn't lost to a later --out" with scenarios {
  with_photos(() => {
    expect refused("wall.ppm Fair '-open day' -o out.png", 2).contains("put -- before it")
  })
}

test "a value can be joined to -k, -o or --detail" with scenarios {
  with_photos(() => {
    plain = run_command("wall.ppm Fair -d Sat -k 0,0,99,99 -o plain.png")
    expect plain.exit_code == 0
    expect run_command("wall.ppm Fair -oold.ppm --detail=Sat -k0,0,99,99 -oout.png") == plain
    expect saved("out.png") == saved("plain.png")
  })
}

test "whatever follows its dash, a LINE is painted whole or is a wrong option" with scenarios {
  line = shlex.quote("-{Char(u8(each(32..127)))}ne day")
  arguments = each("-o out.png wall.ppm Fair {line}", "wall.ppm {line} Fair -o out.png")
  lines = if arguments.starts_with("-o") { "Fair {line}" } else { "{line} Fair" }
  with_photos(() => {
    ran = run_command(arguments)
    if ran.exit_code == 2 {
      expect read_file_bytes("out.png") is none
    } else {
      expect ran == run_command("wall.ppm -o plain.png -- {lines}")
      expect saved("out.png") == saved("plain.png")
    }
  })
}

test "a PPM whose pixels are shifted by a CR LF is refused, and not given the wrong colors"
    with scenarios {
  with_photos(() => {
    scenarios.write_file("crlf.ppm", "P6\r\n60 40\r\n255\r\n" + "x((".repeat(60 * 40))
    expect refused("-o out.png crlf.ppm Tea", 1).contains("the photo is damaged")
  })
}

test "an editor's empty file is refused as blank" with scenarios {
  empty = "'\u{feff}\r\n'"
  (arguments, message) = each(
    ("Fête -d {empty}", "the details are blank"),
    (empty, "the title is blank"),
    ("{empty} -d {empty}", "the title is blank"),
  )
  with_photos(() => {
    expect refused("-o out.png wall.ppm {arguments}", 1).contains(message)
  })
}

table Pasted      | text: Str {
  space           | " "
  tab             | "\t"
  line_feed       | "\n"
  carriage_return | "\r"
  next_line       | "\u{85}"
  no_break_space  | "\u{a0}"
  em_space        | "\u{2003}"
  byte_order_mark | "\u{feff}"
  letter          | "e"
  thin_mark       | "_"
  accent          | "\u{302}"
  control         | "\u{1}"
  emoji           | "☕"
}

type Paste = List<Pasted> where it.size <= 4

fn quoted(paste: [Pasted]) -> Text { shlex.quote(paste.map(each => each.text).join("")) }

test "any wording makes a banner or is refused with a reason" (title: Paste, details: Paste)
    with scenarios {
  arguments =
    each(quoted(title), "Tea -d {quoted(details)}", "{quoted(title)} -d {quoted(details)}")
  with_photos(() => {
    ran = run_command("wall.ppm {arguments} -o out.png")
    if read_file_bytes("out.png") is none {
      expect ran.exit_code == 1 and ran.stderr.starts_with("banner: the")
    } else {
      expect ran.exit_code == 0
    }
  })
}

test "pasted wording gives the same banner as wording that's typed" with scenarios {
  pasted = "Ernte\u{ad}fest -d '7:00\u{202f}PM' -d \u{feff}Ha\u{200b}ll"
  printed = CommandResult {
    stdout: "size 18 in 27,50,105,59, no shading\ndetails at size 12, no shading\n",
  }

  with_photo(narrow_wall(), () => {
    expect run_command("-o out.png photo.ppm {pasted}") == printed
    expect run_command("-o plain.png photo.ppm Erntefest -d '7:00\u{a0}PM' -d Hall") == printed
    expect read_file_bytes("out.png") == read_file_bytes("plain.png")
  })
}

test "a character that the font lacks is shown in its word" with scenarios {
  arguments = each("'Sunday Eve\u{2060}nsong at 6'", "Tea -d Sunday -d 'Eve\u{2060}nsong at 6'")
  with_photos(() => {
    message = refused("wall.ppm {arguments} -o out.png", 1)
    expect message.contains("(U+2060), in the word 'Eve\u{2060}nsong'")
  })
}

table Unseen       | text: Str  | plain: Str = "" {
  soft_hyphen      | "\u{ad}"
  byte_order_mark  | "\u{feff}"
  zero_width_space | "\u{200b}"
  narrow_space     | "\u{202f}" | "\u{a0}"
}

// The long word has no room on the wall, unless it's wrongly wrapped.
const notices: List<Text> = [
  "",
  " Fe\u{302}te\r\n\nat 7 ",
  "Tea ☕",
  "1,2,3,4",
  "Erntedankfestgottesdienstbesucher",
]

type Insertions = List<(u8, Unseen)> where it.size <= 4

test "unseen characters make no difference, wherever they are" (insertions: Insertions)
    with scenarios {
  set_time_limit(120s)
  var pasted = each(notices).char_list().map(character => "{character}")
  var plain = copy pasted
  for (place, unseen) in insertions {
    at = place % (pasted.size + 1)
    pasted.insert(at, unseen.text)
    plain.insert(at, unseen.plain)
  }

  before = each("wall.ppm", "wall.ppm Tea -d")
  with_photos(() => {
    expect run_command("-o out.png {before} {shlex.quote(pasted.join(""))}")
      == run_command("-o plain.png {before} {shlex.quote(plain.join(""))}")
    expect read_file_bytes("out.png") == read_file_bytes("plain.png")
  })
}
