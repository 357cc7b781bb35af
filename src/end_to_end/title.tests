// Where the command puts a title, and how it shades it.
import server/scenarios { CommandResult, run_command }
import ../color { Rgb, gray }
import ../grid { Picture }
import ../main { saved, tall_wall, with_photo, with_photos }

test "a dark photo needs no shading" with scenarios {
  with_photos(() => {
    expect run_command("night.ppm Tea -o out.ppm")
      == CommandResult { stdout: "size 12 in 24,21,32,17, no shading\n" }
    pixels = saved("out.ppm").rows.flatten()
    expect pixels.has(color.white) and pixels.all(pixel => pixel.green >= 20)
  })
}

test "the options decide the shading" with scenarios {
  (options, shading, darkest) = each(
    ("", "dark outline at opacity 137/255", 0x76),
    ("--contrast 7", "dark outline at opacity 166/255", 0x59),
    ("--shading panel", "dark panel at opacity 137/255", 0x76),
    ("--color black", "no shading", 0),
    ("--color 102030", "no shading", 0x20),
  )
  with_photos(() => {
    expect run_command("snow.ppm Tea -o out.ppm {options}")
      == CommandResult { stdout: "size 12 in 24,21,32,17, {shading}\n" }
    expect saved("out.ppm").rows.flatten().map(pixel => Int(pixel.green)).min() == darkest
  })
}

test "the headline keeps off every protected area" with scenarios {
  with_photos(() => {
    expect run_command("night.ppm Tea -o out.ppm -k 0,0,80,30 -k 0,0,40,60").stdout
      == "size 12 in 40,30,32,17, no shading\n"
  })
}

// Returns how many separate bands of rows have ink, for white letters on a darker photo.
fn lines_in(banner: Picture) -> Int {
  banner.rows.chunks_by(row => row.has(color.white)).count(band => band[0].has(color.white))
}

test "each LINE starts a line, even if it would fit on the one before" with scenarios {
  (wording, lines) = each(("'I I I'", 1), ("I 'I I'", 2), ("'I\nI I'", 2), ("I I I", 3))
  with_photos(() => {
    expect run_command("night.ppm {wording} -o out.ppm").exit_code == 0
    expect lines_in(saved("out.ppm")) == lines
  })
}

test "the LINEs go from the top down" with scenarios {
  with_photos(() => {
    expect run_command("night.ppm I IIII -o out.ppm").exit_code == 0
    inked =
      saved("out.ppm").rows.map(row => row.count(pixel => pixel == color.white)).filter(n => n > 0)
    expect inked[0] < inked[inked.size - 1]
  })
}

test "an empty line in the wording is kept" with scenarios {
  with_photo(tall_wall(), () => {
    expect run_command("photo.ppm 'Tea\n\nat 4' -o out.ppm")
      == CommandResult { stdout: "size 18 in 75,55,50,70, no shading\n" }
    banner = saved("out.ppm")
    expect lines_in(banner) == 2 and banner.rows[80..100] == tall_wall().rows[80..100]
  })
}

test "dark letters on a dark wall get a pale panel" with scenarios {
  with_photo(tall_wall(), () => {
    expect run_command("photo.ppm Fête --color 102030 --shading panel -o out.ppm")
      == CommandResult { stdout: "size 18 in 72,76,55,27, pale panel at opacity 111/255\n" }
    middle = saved("out.ppm").rows[89][72..127]
    expect middle.has(Rgb { red: 0x10, green: 0x20, blue: 0x30 })
    expect middle.first() == gray(134) and middle.last() == gray(134)
  })
}

test "the title shrinks and wraps to fit beside a protected area" with scenarios {
  with_photo(tall_wall(), () => {
    expect run_command("photo.ppm 'Harvest Supper' -k75,0,999,999 -oout.ppm")
      == CommandResult { stdout: "size 14 in 6,70,69,39, no shading\n" }
    (banner, original) = (saved("out.ppm"), tall_wall())
    expect lines_in(banner) == 2
    for y, row in banner.rows { expect row[75..] == original.rows[y][75..] }
  })
}
