// The exit code and the message when the command can't make a banner, or an option is wrong.
import server/scenarios
import ../main { narrow_wall, refused, saved, tall_wall, with_photo, with_photos }
import ../refusal { Refusal }

test "a refusal says why, and writes nothing" with scenarios {
  (arguments, message) = each(
    ("gone.ppm Tea", "\"gone.ppm\": no such file or folder"),
    ("notes.txt Tea", "the photo isn't a JPEG, PNG or binary PPM picture"),
    ("snow.ppm ' '", "the title is blank"),
    ("snow.ppm Tea ☕", "the font has no '☕' (U+2615), in the word '☕'"),
    ("snow.ppm Tea -k 0,60,9,9", "the protected area 0,60,9,9 covers none of the 80x60 photo"),
    ("snow.ppm Tea --size 50", "{Refusal.no_room}"),
    ("snow.ppm Tea --color 808080 --contrast 7", "{Refusal.contrast_out_of_reach}"),
  )
  with_photos(() => {
    expect refused("{arguments} -o out.ppm", 1) == "banner: {message}\n"
  })
}

test "a notice that's refused says why, and writes nothing" with scenarios {
  (arguments, message) = each(
    ("Tea -d ' '", "the details are blank"),
    ("' ' -d Sunday", "the title is blank"),
    ("Tea -d ☕", "the font has no '☕' (U+2615), in the word '☕'"),
    ("Tea -d Sunday -k 0,48,200,62", "{Refusal.no_room}"),
    ("Tea -d Sunday --detail-size 2147483647", "{Refusal.no_room}"),
    ("Tea -d Sunday --detail-color 808080 --contrast 7", "{Refusal.contrast_out_of_reach}"),
    (
      "Fête -d 'Sat 3 May' --detail-color 777777 --contrast 7 --shading panel",
      "{Refusal.contrast_out_of_reach}",
    ),
    (
      "Fête -d 'Sat 3 May' --color 777777 --detail-color white --contrast 7 --shading panel",
      "{Refusal.contrast_out_of_reach}",
    ),
    (
      "Fête -d 'Sat 3 May' --detail-color black --contrast 7 --shading panel",
      "no panel gives both colors that contrast: try --shading outline",
    ),
  )
  with_photos(() => {
    expect refused("wall.ppm {arguments} -o out.png", 1) == "banner: {message}\n"
  })
}

test "a refusal leaves the photo as it was" with scenarios {
  (arguments, exit_code, reason) = each(
    ("Tea -k 0,180,9,9", 1, "the protected area 0,180,9,9 covers none of the 200x180 photo"),
    ("Tea -d 'Party🎉 at 7'", 1, "in the word 'Party🎉'"),
    ("Fair '-open day'", 2, "a value that's joined to -o must end in .png or .ppm"),
  )
  with_photo(tall_wall(), () => {
    expect refused("photo.ppm {arguments} -o out.ppm", exit_code).contains(reason)
    expect saved("photo.ppm") == tall_wall()
  })
}

test "a wrong option exits with 2" with scenarios {
  option = each("-o out.jpg", "-o ppm", "--size 11", "--contrast 22", "--color red", "-k 1,2,3")
  with_photos(() => {
    expect refused("snow.ppm Tea -o out.ppm {option}", 2).starts_with("banner: ")
  })
}

test "a wrong option for details is named, and writes nothing" with scenarios {
  (arguments, name) = each(
    ("Fête -d 'Sat 3 May' --size 25 --detail-size 17", "--size"),
    ("Tea -d Sunday --size 17", "--size"),
    ("Tea -d Sunday --size 2147483647 --detail-size 2147483647", "--size"),
    ("Tea -d Sunday --detail-size 11", "--detail-size"),
    ("Tea -d Sunday --detail-color red", "--detail-color"),
    ("Tea --detail-size 12", "--detail-size"),
    ("Tea --detail-color white", "--detail-color"),
    ("-d Sunday", "LINE"),
  )
  with_photos(() => {
    expect refused("wall.ppm {arguments} -o out.png", 2).contains(name)
  })
}

test "a run with a border that's refused says why, and writes nothing" with scenarios {
  (arguments, exit_code, reason): (Text, Int, Text) = each(
    ("--border gold", 2, "--border"),
    ("--border ''", 2, "--border"),
    (
      "-d 'Sat 3 May' --color 777777 --detail-color white --contrast 7 --shading panel --border black",
      1,
      "{Refusal.contrast_out_of_reach}",
    ),
  )
  with_photo(narrow_wall(), () => {
    expect refused("photo.ppm Fête {arguments} -o out.png", exit_code).contains(reason)
  })
}
