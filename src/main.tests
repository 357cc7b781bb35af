// These tests run the real main on a simulated machine.
import server/scenarios { CommandResult, check_all_or_nothing, read_file_bytes, run_command }
import ./color { gray }
import ./formats/ppm
import ./grid { Grid, Picture }

fn flat(level: u8) -> Picture { Grid.filled_by(80, 60, (_, _) => gray(level)) }

fn with_photos(scene: fn()) {
  scenarios.run(main, autostart: false, files: [("notes.txt", "hello")], () => {
    scenarios.write_file("snow.ppm", ppm.encode(flat(255)))
    scenarios.write_file("night.ppm", ppm.encode(flat(20)))
    scene()
  })
}

fn saved(name: Str) -> Picture { picture_file.decode(read_file_bytes(name) else []) }

test "a dark photo needs no shading" with scenarios {
  with_photos(() => {
    expect run_command("night.ppm Tea -o out.ppm")
      == CommandResult { stdout: "size 12 in 24,21,32,17, no shading\n" }
    pixels = saved("out.ppm").rows.flatten()
    expect pixels.has(color.white) and pixels.all(pixel => pixel.green >= 20)
  })
}

test "the options decide the shading" with scenarios {
  (options, shading, darkest) = each(
    ("", "dark outline at opacity 137/255", 0x76),
    ("--contrast 7", "dark outline at opacity 166/255", 0x59),
    ("--shading panel", "dark panel at opacity 137/255", 0x76),
    ("--color black", "no shading", 0),
    ("--color 102030", "no shading", 0x20),
  )
  with_photos(() => {
    expect run_command("snow.ppm Tea -o out.ppm {options}")
      == CommandResult { stdout: "size 12 in 24,21,32,17, {shading}\n" }
    expect saved("out.ppm").rows.flatten().map(pixel => Int(pixel.green)).min() == darkest
  })
}

test "the headline keeps off every protected area" with scenarios {
  with_photos(() => {
    expect run_command("night.ppm Tea -o out.ppm -k 0,0,80,30 -k 0,0,40,60").stdout
      == "size 12 in 40,30,32,17, no shading\n"
  })
}

// Returns how many separate bands of rows have ink, on the night photo.
fn lines_in(banner: Picture) -> Int {
  banner.rows.chunks_by(row => row.has(color.white)).count(band => band[0].has(color.white))
}

test "each LINE starts a line, even if it would fit on the one before" with scenarios {
  (wording, lines) = each(("'I I I'", 1), ("I 'I I'", 2), ("'I\nI I'", 2), ("I I I", 3))
  with_photos(() => {
    expect run_command("night.ppm {wording} -o out.ppm").exit_code == 0
    expect lines_in(saved("out.ppm")) == lines
  })
}

test "the LINEs go from the top down" with scenarios {
  with_photos(() => {
    expect run_command("night.ppm I IIII -o out.ppm").exit_code == 0
    inked =
      saved("out.ppm").rows.map(row => row.count(pixel => pixel == color.white)).filter(n => n > 0)
    expect inked[0] < inked[inked.size - 1]
  })
}

test "a fixed size is used, and the name decides the format" with scenarios {
  (name, signature) = each(("out.ppm", "P6"), ("OUT.PNG", "PNG"))
  with_photos(() => {
    expect run_command("night.ppm Tea --size 24 -o {name}")
      == CommandResult { stdout: "size 24 in 8,13,63,34, no shading\n" }
    expect (read_file_bytes(name) else [])[..4].contains(signature)
  })
}

test "a refusal says why, and writes nothing" with scenarios {
  (arguments, message) = each(
    ("gone.ppm Tea", "\"gone.ppm\": no such file or folder"),
    ("notes.txt Tea", "the photo isn't a JPEG, PNG or binary PPM picture"),
    ("snow.ppm ' '", "the wording is blank"),
    ("snow.ppm Tea ☕", "the font has no '☕' (U+2615)"),
    ("snow.ppm Tea -k 0,60,9,9", "the protected area 0,60,9,9 covers none of the 80x60 photo"),
    ("snow.ppm Tea --size 50", "{banner.Refusal.no_room}"),
    ("snow.ppm Tea --color 808080 --contrast 7", "{banner.Refusal.contrast_out_of_reach}"),
  )
  with_photos(() => {
    expect run_command("{arguments} -o out.ppm")
      == CommandResult { exit_code: 1, stderr: "banner: {message}\n" }
    expect read_file_bytes("out.ppm") is none
  })
}

test "a wrong option exits with 2" with scenarios {
  option = each("-o out.jpg", "-o ppm", "--size 11", "--contrast 22", "--color red", "-k 1,2,3")
  with_photos(() => {
    expect run_command("snow.ppm Tea -o out.ppm {option}").exit_code == 2
  })
}

test "the photo is never overwritten" with scenarios {
  with_photos(() => {
    expect run_command("snow.ppm Tea -o ./snow.ppm")
      == CommandResult { exit_code: 1, stderr: "banner: {WouldOverwrite {}}\n" }
    expect saved("snow.ppm") == flat(255)
  })
}

test "whatever fails, last week's banner or the new one is left" with scenarios {
  with_photos(() => {
    expect run_command("night.ppm Old -o out.ppm").exit_code == 0
    check_all_or_nothing("snow.ppm New -o out.ppm")
  })
}
