// Wording that's pasted, or has odd blanks or characters.
import shlex
import server/scenarios { CommandResult, read_file_bytes, run_command }
import ../main { fete, narrow_wall, refused, saved, tall_wall, with_photo, with_photos }

test "details are trimmed and broken into lines as LINEs are" with scenarios {
  details = each("-d ' Sat  3 May\nEntry £2\n'", "-d '' -d 'Sat 3 May ' --detail 'Entry £2'")
  with_photos(() => {
    expect run_command("wall.ppm {fete} -o plain.png").exit_code == 0
    expect run_command("wall.ppm Fe\u{302}te {details} --size 31 -o out.png").exit_code == 0
    expect saved("out.png") == saved("plain.png")
  })
}

test "a lone carriage return is a space" with scenarios {
  printed = CommandResult { stdout: "size 18 in 53,77,94,26, no shading\n" }
  with_photo(tall_wall(), () => {
    expect run_command("photo.ppm 'Tea\rat 4' -o out.ppm") == printed
    expect run_command("photo.ppm 'Tea at 4' -o plain.ppm") == printed
    expect read_file_bytes("out.ppm") == read_file_bytes("plain.ppm")
  })
}

test "an editor's empty file is refused as blank" with scenarios {
  empty = "'\u{feff}\r\n'"
  (arguments, message) = each(
    ("Fête -d {empty}", "the details are blank"),
    (empty, "the title is blank"),
    ("{empty} -d {empty}", "the title is blank"),
  )
  with_photos(() => {
    expect refused("-o out.png wall.ppm {arguments}", 1).contains(message)
  })
}

test "a character that the font lacks is shown in its word" with scenarios {
  arguments = each("'Sunday Eve\u{2060}nsong at 6'", "Tea -d Sunday -d 'Eve\u{2060}nsong at 6'")
  with_photos(() => {
    message = refused("wall.ppm {arguments} -o out.png", 1)
    expect message.contains("(U+2060), in the word 'Eve\u{2060}nsong'")
  })
}

test "pasted wording gives the same banner as wording that's typed" with scenarios {
  pasted = "Ernte\u{ad}fest -d '7:00\u{202f}PM' -d \u{feff}Ha\u{200b}ll"
  printed = CommandResult {
    stdout: "size 18 in 27,50,105,59, no shading\ndetails at size 12, no shading\n",
  }

  with_photo(narrow_wall(), () => {
    expect run_command("-o out.png photo.ppm {pasted}") == printed
    expect run_command("-o plain.png photo.ppm Erntefest -d '7:00\u{a0}PM' -d Hall") == printed
    expect read_file_bytes("out.png") == read_file_bytes("plain.png")
  })
}

table Pasted      | text: Str {
  space           | " "
  tab             | "\t"
  line_feed       | "\n"
  carriage_return | "\r"
  next_line       | "\u{85}"
  no_break_space  | "\u{a0}"
  em_space        | "\u{2003}"
  byte_order_mark | "\u{feff}"
  letter          | "e"
  thin_mark       | "_"
  accent          | "\u{302}"
  control         | "\u{1}"
  emoji           | "☕"
}

type Paste = List<Pasted> where it.size <= 4

fn quoted(paste: [Pasted]) -> Text { shlex.quote(paste.map(each => each.text).join("")) }

test "any wording makes a banner or is refused with a reason" (title: Paste, details: Paste)
    with scenarios {
  arguments =
    each(quoted(title), "Tea -d {quoted(details)}", "{quoted(title)} -d {quoted(details)}")
  with_photos(() => {
    ran = run_command("wall.ppm {arguments} -o out.png")
    if read_file_bytes("out.png") is none {
      expect ran.exit_code == 1 and ran.stderr.starts_with("banner: the")
    } else {
      expect ran.exit_code == 0
    }
  })
}

table Unseen       | text: Str  | plain: Str = "" {
  soft_hyphen      | "\u{ad}"
  byte_order_mark  | "\u{feff}"
  zero_width_space | "\u{200b}"
  narrow_space     | "\u{202f}" | "\u{a0}"
}

// The long word has no room on the wall, unless it's wrongly wrapped.
const notices: List<Text> = [
  "",
  " Fe\u{302}te\r\n\nat 7 ",
  "Tea ☕",
  "1,2,3,4",
  "Erntedankfestgottesdienstbesucher",
]

type Insertions = List<(u8, Unseen)> where it.size <= 4

test "unseen characters make no difference, wherever they are" (insertions: Insertions)
    with scenarios {
  set_time_limit(120s)
  var pasted = each(notices).char_list().map(character => "{character}")
  var plain = copy pasted
  for (place, unseen) in insertions {
    at = place % (pasted.size + 1)
    pasted.insert(at, unseen.text)
    plain.insert(at, unseen.plain)
  }

  before = each("wall.ppm", "wall.ppm Tea -d")
  with_photos(() => {
    expect run_command("-o out.png {before} {shlex.quote(pasted.join(""))}")
      == run_command("-o plain.png {before} {shlex.quote(plain.join(""))}")
    expect read_file_bytes("out.png") == read_file_bytes("plain.png")
  })
}
