// The pixels that the command paints for a title with details.
import server/scenarios { CommandResult, run_command }
import ../color { gray }
import ../grid { Picture, Rect }
import ../lettering { FontSize }
import ../main { fete, saved, wall, with_photos }

// Makes a banner of the wall, and checks what's printed and that nothing changes outside the box.
fn wall_banner(arguments: Str, printed: Str) -> Picture {
  expect run_command("wall.ppm {arguments} -o out.png") == CommandResult { stdout: printed }
  box = Rect.read(printed.words().list()[3].trim_suffix(",")) else panic("a box is printed")
  banner = saved("out.png")
  expect changes(banner).all(((x, y)) => box.contains(x, y))
  banner
}

// Returns the positions of the pixels that aren't the wall's, in these rows.
fn changes(banner: Picture, top: Int = 0, bottom: Int = 110) -> List<(Int, Int)> {
  original = wall()
  var found = List<(Int, Int)>()
  for y in top..bottom {
    for x in 0..banner.width {
      if banner.at(x, y) != original.at(x, y) { found.push((x, y)) }
    }
  }

  found
}

// Returns the positions of the ink of some lines, if it starts at x and y.
fn ink_of(lines: List<Text>, size: FontSize, x: Int, y: Int, least: u8 = 1) -> List<(Int, Int)> {
  var found = List<(Int, Int)>()
  for down, row in lettering.Block(lines).mask(size).rows {
    for across, covered in row {
      if covered >= least { found.push((x + across - size / 3, y + down - size / 3)) }
    }
  }

  found
}

fn levels(banner: Picture, positions: [(Int, Int)]) -> List<u8> {
  Set.of(positions.map(((x, y)) => banner.at(x, y).green)).keys()
}

test "details go under the title, and on a dark wall only their letters are painted"
    with scenarios {
  with_photos(() => {
    banner = wall_banner(
      "Fête --detail 'Sat 3 May'",
      "size 18 in 60,50,79,48, no shading\ndetails at size 12, no shading\n",
    )
    expect lettering.Block(["Fête"]).ink_extent(18) == (43, 15)
    expect lettering.Block(["Sat 3 May"]).ink_extent(12) == (67, 12)
    expect changes(banner) == ink_of(["Fête"], 18, 78, 56) + ink_of(["Sat 3 May"], 12, 66, 80)
  })
}

test "only the part that needs an outline gets one" with scenarios {
  with_photos(() => {
    banner = wall_banner(
      fete,
      "size 31 in 48,8,103,94, dark outline at opacity 16/255\ndetails at size 15, no shading\n",
    )
    expect levels(banner, changes(banner, bottom: 50)).min() == 118
    expect changes(banner, top: 50) == ink_of(["Sat 3 May", "Entry £2"], 15, 58, 59)
  })
}

test "one panel lies behind both parts" with scenarios {
  shading = "dark panel at opacity 16/255"
  with_photos(() => {
    banner = wall_banner(
      "{fete} --shading panel",
      "size 31 in 48,8,103,94, {shading}\ndetails at size 15, {shading}\n",
    )
    for y in 44..59 {
      expect banner.rows[y][48..151] == List.filled(103, gray(if y < 50 { 118 } else { 37 }))
    }
  })
}

test "each part has its own color and its own shade" with scenarios {
  with_photos(() => {
    banner = wall_banner(
      "Fête -d 'Sat 3 May' --detail-size 17 --detail-color black --contrast 7",
      "size 26 in 45,21,110,68, dark outline at opacity 74/255\n"
        + "details at size 17, pale outline at opacity 129/255\n",
    )

    // The title's ink is 63 by 22, so it has 23 pixels of the box on its left.
    expect levels(banner, ink_of(["Fête"], 26, 68, 29, least: 255)) == [255]
    expect levels(banner, ink_of(["Sat 3 May"], 17, 53, 64, least: 255)) == [0]
  })
}

test "details wrap to keep off a protected area" with scenarios {
  with_photos(() => {
    banner = wall_banner(
      "Tea -d 'Sunday at 4 pm' -k 0,0,100,110",
      "size 18 in 100,24,63,62, dark outline at opacity 16/255\ndetails at size 12, no shading\n",
    )
    expect changes(banner, top: 50) == ink_of(["Sunday", "at 4 pm"], 12, 106, 53)
    expect changes(banner).all(((x, _)) => x >= 100)
  })
}

test "the details have the title's color unless they're given one" with scenarios {
  with_photos(() => {
    expect run_command("wall.ppm Fête -d 'Sat 3 May' --color ffe9a8 -o out.png").exit_code == 0
    expect levels(saved("out.png"), ink_of(["Sat 3 May"], 12, 66, 80, least: 255)) == [0xe9]
  })
}

test "a notice can be just as small as the rules allow, and only just fit" with scenarios {
  options = each("--size 18", "--size 26 --detail-size 17", "-k 0,49,200,61")
  with_photos(() => {
    expect run_command("wall.ppm Tea -d Sunday {options} -o out.png").exit_code == 0
  })
}
