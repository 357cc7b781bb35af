test "the photo and an option's value aren't LINEs" {
  expect find(["1,2,3,4", "Tea", "-d", "1,2,3,4"]) is none
  expect find(["wall.ppm", "-d", "Sat", "Tea", "Party"]) is none
}

test "only --detail itself splits a title" {
  expect find(["wall.ppm", "Tea", "--detail-size", "12", "Party", "-d", "Sat"]) is none
  expect find(["wall.ppm", "Tea", "--detail-color=black", "Party", "-d", "Sat"]) is none
  expect find(["wall.ppm", "Tea", "--detail=a=b", "Party"]) == :split_title
}

expect find(["wall.ppm", "Tea", "-d", "Sat", "--", "Party", "1,2,3,4"]) is none
expect find(["wall.ppm", "Tea", "-d", "Sat", "Party", "--", "Games"]) == :split_title

// std/cli has better advice for a value that starts with a dash.
expect find(["wall.ppm", "Tea", "-d", "-dogs"]) is none
