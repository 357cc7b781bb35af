// These tests run the real main on a simulated machine. They're about the files that it reads and
// writes, and those in end_to_end/ use the same helpers for everything else.
import server/scenarios { CommandResult, check_all_or_nothing, read_file_bytes, run_command }
import ./color { gray }
import ./formats/ppm
import ./grid { Grid, Length, Picture }

fn flat(level: u8) -> Picture { Grid.filled_by(80, 60, (_, _) => gray(level)) }

pub fn wall(width: Length = 200, height: Length = 110) -> Picture {
  Grid.filled_by(width, height, (_, y) => gray(if y < 50 { 126 } else { 40 }))
}

// This one's border is 2 pixels wide.
pub fn narrow_wall() -> Picture { wall(160, 120) }

// This one's title starts at size 18.
pub fn tall_wall() -> Picture { wall(200, 180) }

pub fn with_photos(scene: fn()) {
  scenarios.run(main, autostart: false, files: [("notes.txt", "hello")], () => {
    scenarios.write_file("snow.ppm", ppm.encode(flat(255)))
    scenarios.write_file("night.ppm", ppm.encode(flat(20)))
    scenarios.write_file("wall.ppm", ppm.encode(wall()))
    scene()
  })
}

// Runs a scene with just this picture, as photo.ppm.
pub fn with_photo(photo: Picture, scene: fn()) {
  scenarios.run(main, autostart: false, () => {
    scenarios.write_file("photo.ppm", ppm.encode(photo))
    scene()
  })
}

// Checks that a run exits with this code, and prints and writes nothing. Returns its message.
pub fn refused(arguments: Str, exit_code: Int) -> Text {
  ran = run_command(arguments)
  expect ran.exit_code == exit_code and ran.stdout == ""
  expect read_file_bytes("out.png") is none and read_file_bytes("out.ppm") is none
  ran.stderr
}

pub fn saved(name: Str) -> Picture { picture_file.decode(read_file_bytes(name) else []) }

pub const fete = "Fête -d 'Sat 3 May' -d 'Entry £2' --size 31"

test "a fixed size is used, and the name decides the format" with scenarios {
  (name, signature) = each(("out.ppm", "P6"), ("OUT.PNG", "PNG"))
  with_photos(() => {
    expect run_command("night.ppm Tea --size 24 -o {name}")
      == CommandResult { stdout: "size 24 in 8,13,63,34, no shading\n" }
    expect (read_file_bytes(name) else [])[..4].contains(signature)
  })
}

test "a PPM whose pixels are shifted by a CR LF is refused, and not given the wrong colors"
    with scenarios {
  with_photos(() => {
    scenarios.write_file("crlf.ppm", "P6\r\n60 40\r\n255\r\n" + "x((".repeat(60 * 40))
    expect refused("-o out.png crlf.ppm Tea", 1).contains("the photo is damaged")
  })
}

test "the photo is never overwritten" with scenarios {
  photo = each(flat(255), tall_wall())
  with_photo(photo, () => {
    expect refused("photo.ppm Tea -o ./photo.ppm", 1)
      == "banner: --out is the photo itself, so choose another name\n"
    expect saved("photo.ppm") == photo
  })
}

test "whatever fails, last week's banner or the new one is left" with scenarios {
  with_photos(() => {
    expect run_command("night.ppm Old -o out.ppm").exit_code == 0
    check_all_or_nothing("snow.ppm New -o out.ppm")
  })
}
