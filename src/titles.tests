import ./grouping { grouped }
import ./samples { rows }

test "a typo in the title doesn't split an album or a compilation" {
  expect grouped(["x/a1.mp3|Ada|Night Ferry|1", "y/a2.mp3|Ada feat. Bo|Nigth Ferry|2"]) == "a1 a2"
  expect grouped(rows("x/a#.mp3|Artist #|Summer|#", [1, 2]) + ["x/a3.mp3|Bo|Sumer|3"]) == "a1 a2 a3"
}

test "the next volume isn't a typo" {
  expect grouped(["x/a1.mp3|Ada|Sessions II|1", "x/b2.mp3|Ada|Sessions III|2"]) == "a1 / b2"
}

test "a guest's own album with a similar title doesn't draw the guest's track away" {
  album = each("x/a#.mp3|Ada|Tides|#/4", "x/a#.mp3|Artist #|Tides|#/4")
  expect grouped(
    rows(album, [1, 2, 3]) + ["x/a4.mp3|Bo|Tides|4/4"] + rows("y/b#.mp3|Bo|Times|#/2", [1, 2])
  ) == "a1 a2 a3 a4 / b1 b2"
}

test "a typo in the title is allowed for on a guest's track too" {
  album = rows("x/a#.mp3|Ada|Night Ferry|#/5|year=1999", [1, 2, 3])
  expect grouped(album + ["y/a4.mp3|Ada|Nigth Ferry|4", "y/a5.mp3|Bo|Nigth Ferry|5"])
    == "a1 a2 a3 a4 a5"
  expect grouped(
    album + ["y/a4.mp3|{each("Bo & Ada|Nigth Ferry|4", "Bo|Nigth Ferry|4/5|year=1999")}"]
  ) == "a1 a2 a3 a4"
}

test "a common title is still one if its first track has a typo" {
  expect grouped(
    ["a1.mp3|Ada|Greatest Hist|1"]
      + rows("a#.mp3|Ada|Greatest Hits|#", [2, 3])
      + ["b4.mp3|Bo|Greatest Hits|4"]
  ) == "a1 a2 a3 / b4"
}
