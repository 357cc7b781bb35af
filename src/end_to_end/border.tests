// The border that the command paints, and the line that it prints about it.
import server/scenarios { CommandResult, run_command }
import ../color { Rgb, gray }
import ../grid { Grid, Length, Picture, Rect }
import ../main { fete, narrow_wall, saved, wall, with_photo, with_photos }

// Returns the picture with this many of its outermost rows and columns in one color.
fn framed(picture: Picture, width: Length, paint: Rgb) -> Picture {
  inside = Rect {
    x: width,
    y: width,
    width: picture.width - 2 * width,
    height: picture.height - 2 * width,
  }

  Grid.filled_by(picture.width, picture.height, (x, y) => {
    if inside.contains(x, y) { picture.at(x, y) } else { paint }
  })
}

test "a border is painted over the outermost pixels, and the rest is as without it" with scenarios {
  panel = "dark panel at opacity 16/255"
  (photo, arguments, name, width, printed): (Picture, Text, Text, Length, Text) = each(
    (narrow_wall(), "Fête", "ffe9a8", 2, "size 12 in 61,51,37,18, no shading\n"),
    (
      narrow_wall(),
      "{fete} --shading panel",
      "black",
      2,
      "size 31 in 28,13,103,94, {panel}\ndetails at size 15, {panel}\n",
    ),
    (wall(119, 130), "'Tea at 4'", "white", 1, "size 12 in 28,56,63,17, no shading\n"),
    (wall(100, 39), "Tea", "white", 0, "size 12 in 34,11,32,17, dark outline at opacity 16/255\n"),
  )
  paint = Rgb.read(name) else panic("it's a color")
  with_photo(photo, () => {
    expect run_command("photo.ppm {arguments} -o plain.png") == CommandResult { stdout: printed }
    expect run_command("photo.ppm {arguments} --border {name} -o out.png")
      == CommandResult { stdout: "{printed}border at width {width}\n" }
    expect saved("out.png") == framed(saved("plain.png"), width, paint)
  })
}

const gap = ", with a gap at a protected area"

test "a border has a gap where a protected area reaches the edge" with scenarios {
  with_photos(() => {
    expect run_command("night.ppm Tea -k 0,0,10,99 --border white -o out.ppm")
      == CommandResult { stdout: "size 12 in 24,21,32,17, no shading\nborder at width 1{gap}\n" }
    banner = saved("out.ppm")
    expect banner.rows.all(row => row[..10] == List.filled(10, gray(20)) and row[79] == color.white)
    expect banner.rows[each(0, 59)][10..] == List.filled(70, color.white)
  })
}

test "a gap is reported just if a pixel of the border is left out" with scenarios {
  (area, left_out, ending) =
    each(("60,90,40,30", 80, gap), ("60,90,1,29", 1, gap), ("60,90,40,28", 0, ""))
  with_photo(narrow_wall(), () => {
    expect run_command("-o out.png photo.ppm Fête --border white -k {area}")
      == CommandResult { stdout: "size 12 in 61,51,37,18, no shading\nborder at width 2{ending}\n" }
    bottom = saved("out.png").rows[118..].flatten()
    expect bottom.count(pixel => pixel == gray(40)) == left_out
    expect bottom.count(pixel => pixel == color.white) == 2 * 160 - left_out
  })
}
