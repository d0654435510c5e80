import ./samples { rows, shelved }

test "a set whose first disc names the bonus disc is one edition, wherever its discs lie" {
  words = each("with Bonus Disc", "Bonus CD")
  later = each(words, "Bonus Disc: Demos")
  folder = each("x/", "y/", "x/CD2/", "")
  expect shelved([
    "x/a.mp3|Ada|Tides ({words})|1|disc={each("", "1", "1/2")}",
    "{folder}b.mp3|Ada|{each("Tides", "Tidse")} ({later})|1|disc=2/2",
  ]) == ["Ada/Tides [{words}]/1-01 a.mp3", "Ada/Tides [{words}]/2-01 b.mp3"]
}

test "guests, many artists or a lack of brackets don't part such a set" {
  title = each("Tides (with Bonus Disc)", "Tides + Bonus CD")
  artist = each("Ada", "Artist #")
  lines = rows("x/#.mp3|{artist}|{title}|#|disc=1", [1, 2, 3])
    + rows("y/#.mp3|{artist}|{title}|#|disc=2", [1, 2, 3])
    + ["y/4.mp3|Bo|{title}|4|disc=2|year=1990"]
  expect samples.plan_of(lines).albums.size == 1
}

test "another artist's or another edition's first disc leaves a bonus disc with its own set" {
  other = each(
    "Bo|Tides (Bonus Disc)|1|disc=1/2",
    "Ada|Tides (Mono) (Bonus Disc)|1|disc=1/2",
    "Ada|Tides (with Bonus CD)|1|disc=1/2",
    "Ada|Tides (Bonus Disc)|1",
  )
  shelf = shelved([
    "x/a.mp3|Ada|Tides|1|disc=1/2",
    "y/b.mp3|Ada|Tides (Bonus Disc)|1|disc=2/2",
    "z/c.mp3|{other}",
  ])
  expect shelf[0] == "Ada/Tides/1-01 a.mp3" and shelf[1] == "Ada/Tides/2-01 b.mp3"
}
