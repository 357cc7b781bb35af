// What each argument is taken for, by its place and its spelling.
import shlex
import server/scenarios { CommandResult, read_file_bytes, run_command }
import ../main { narrow_wall, refused, saved, wall, with_photo, with_photos }

test "a second value for --keep or --detail isn't taken for a LINE" with scenarios {
  (arguments, advice) = each(
    ("Fair -k 10,10,20,20 50,50,60,40", "each area needs its own --keep"),
    ("Fair -d Sat -k 10,10,20,20 50,50,60,40", "each area needs its own --keep"),
    ("Fête -d 'Sat 3 May' 'Parish hall'", "each detail needs its own --detail"),
  )
  with_photos(() => {
    expect refused("-o out.png wall.ppm {arguments}", 2).contains(advice)
  })
}

test "after --, any LINE is part of the title" with scenarios {
  with_photo(narrow_wall(), () => {
    expect run_command("-o out.png photo.ppm -d Sat -- 1,2,3,4 -dogs") == CommandResult {
      stdout: "size 18 in 40,24,80,71, dark outline at opacity 16/255\n"
        + "details at size 12, no shading\n",
    }
  })
}

test "a value can be joined to -k, -o or --detail" with scenarios {
  with_photos(() => {
    plain = run_command("wall.ppm Fair -d Sat -k 0,0,99,99 -o plain.png")
    expect plain.exit_code == 0
    expect run_command("wall.ppm Fair -oold.ppm --detail=Sat -k0,0,99,99 -oout.png") == plain
    expect saved("out.png") == saved("plain.png")
  })
}

test "a LINE that starts with -d isn't taken for a detail" with scenarios {
  arguments = each("Fair '-dogs welcome'", "'-dogs welcome'", "Fair -dogs --size 12", "Fair -d=x")
  with_photos(() => {
    expect refused("-o out.png wall.ppm {arguments}", 2).contains("put -- before it")
  })
}

test "a LINE that starts with -o isn't lost to a later --out" with scenarios {
  with_photos(() => {
    expect refused("wall.ppm Fair '-open day' -o out.png", 2).contains("put -- before it")
  })
}

test "of several mistakes, the message is about the one that's looked for first" with scenarios {
  (arguments, message) = each(
    ("-dogs -o out.jpg", "-d can't be joined"),
    ("Fair 1,2,3,4 '-open day' --size 3 -o out.jpg", "--size must be"),
    ("Fair -dogs -o out.jpg", "--out must end in"),
    ("Fair -oout.jpg", "--out must end in"),
    ("Fair '-open day' -dogs -o out.png", "-d can't be joined"),
    ("Fair 1,2,3,4 '-open day' -o out.png", "a value that's joined to -o"),
    ("Fair -d Sat 1,2,3,4 -o out.png", "a LINE looks like an area"),
  )
  with_photos(() => {
    expect refused("wall.ppm {arguments}", 2).starts_with("banner: {message}")
  })
}

// If this fails for a new flag, teach `slips.classify` about the flag before you exempt it here.
test "every option but --help takes a value, as slips.stet assumes" with scenarios {
  with_photos(() => {
    help = run_command("--help").stdout
    listed = help.lines().filter(line => line.starts_with("  -") and not line.contains("--help"))
    expect listed.size >= 10
    for line in listed {
      name = line.words().first_where(word => word.starts_with("--")) else panic("it has a name")
      expect refused("wall.ppm Tea -o out.png {name}", 2).contains("{name} needs a value")
    }
  })
}

test "whatever follows its dash, a LINE is painted whole or is a wrong option" with scenarios {
  line = shlex.quote("-{Char(u8(each(32..127)))}ne day")
  arguments = each("-o out.png wall.ppm Fair {line}", "wall.ppm {line} Fair -o out.png")
  lines = if arguments.starts_with("-o") { "Fair {line}" } else { "{line} Fair" }
  with_photos(() => {
    ran = run_command(arguments)
    if ran.exit_code == 2 {
      expect read_file_bytes("out.png") is none
    } else {
      expect ran == run_command("wall.ppm -o plain.png -- {lines}")
      expect saved("out.png") == saved("plain.png")
    }
  })
}

table Phrase   | text: Str                    | is_area: Bool = false {
  word         | "Tea"
  negative     | "-1,2,3,4"
  bullet       | "- 4"
  three        | "1,2,3"
  five         | "1,2,3,4,5"
  gap          | "1,,3,4"
  fraction     | "1,2,3,4.5"
  spaced       | "1, 2, 3, 4"
  area         | "1,2,30,04"                  | true
  padded_area  | " 1,2,3,4\r"                 | true
  too_far_area | "1,2,3,99999999999999999999" | true
}

table Setting | typed: Str {
  keep        | "-k 0,0,9,9"
  joined_keep | "-k0,0,9,9"
  long_keep   | "--keep 0,0,9,9"
  color       | "--color=ffe9a8"
}

table DetailName | typed: Str {
  short          | "-d "
  long           | "--detail "
  joined         | "--detail="
}

type Piece = line(Phrase) | detail(DetailName, Phrase) | setting(Setting)
type Pieces = List<Piece> where it.size <= 5
type LastLines = List<Phrase> where it.size <= 2

fn Piece.typed(self) -> Text {
  match self {
    :line(phrase) => shlex.quote(phrase.text)
    :detail(name, phrase) => name.typed + shlex.quote(phrase.text)
    :setting(setting) => setting.typed
  }
}

// Returns the option that the owner's rules say a refusal should name, if there's one.
fn option_to_repeat(pieces: [Piece]) -> Text? {
  if pieces.any(piece => piece is :line(phrase) and phrase.is_area) { return "--keep" }
  first = try pieces.find_where(piece => piece is :line(_))
  last = try pieces.find_last_where(piece => piece is :line(_))
  if pieces[first..last].any(piece => piece is :detail(_, _)) { "--detail" } else { none }
}

test "in any order, arguments are refused or mean what they would with the LINEs after --" (
  pieces: Pieces,
  photo_at: u8,
  last_lines: LastLines,
) with scenarios {
  first_line = pieces.find_where(piece => piece is :line(_)) else pieces.size
  var typed = pieces.map(piece => piece.typed())
  typed.insert(photo_at % (first_line + 1), "photo.ppm")
  ending = shlex.join(last_lines.map(phrase => phrase.text))
  if last_lines.size > 0 { typed.push("-- {ending}") }
  arguments = "-o out.png {typed.join(" ")}"

  options = pieces.filter(piece => piece is not :line(_)).map(piece => piece.typed()).join(" ")
  lines = pieces.filter(piece => piece is :line(_)).map(piece => piece.typed()).join(" ")
  with_photo(wall(height: 190), () => {
    if option_to_repeat(pieces) is some(name) {
      expect refused(arguments, 2).contains("needs its own {name}")
    } else {
      expect run_command(arguments)
        == run_command("-o plain.png {options} -- photo.ppm {lines} {ending}")
      expect read_file_bytes("out.png") == read_file_bytes("plain.png")
    }
  })
}
