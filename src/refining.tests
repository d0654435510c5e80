// Each of these fails if two of the steps change places.
import ./samples { albums_of, plan_of, rows, targets }

test "a title loses its year before its numbers are weighed with its namesakes'" {
  lines: List<Text> = ["a.mp3|Ada|Tides|99|year=1999", "b.mp3|Ada|Tides (1999)|101|year=1999"]
  expect targets(plan_of(lines)) == ["Ada/Tides (1999)/099 a.mp3", "Ada/Tides (1999)/101 b.mp3"]
}

test "a number such as 101 gives its disc before a bonus disc looks for disc 1" {
  expect albums_of([
    "a.mp3|Ada|Tides (with Bonus Disc)|101",
    "b.mp3|Ada|Tides (with Bonus Disc)|201|disc=2",
    "c.mp3|Ada|Tides|301",
  ]) == "a b / c"
}

test "a stray closes its album's gap before another edition's track can take it" {
  expect albums_of(
    rows("y/a#.mp3|Ada|Tides|#/5|year=1967", [1, 2, 4, 5])
      + rows("z/b#.mp3|Bo|Tides (Deluxe)|#/5|year=1990", [1, 2])
      + ["z/a3.mp3|Ada|Tides|3/5|year=1967"]
      + rows("x/m#.mp3|Ada|Tides (Mono)|#/5|year=1967", [4, 5])
      + ["x/m3.mp3|Ada|Tides|3/5|year=1967"]
  ) == "a1 a2 a3 a4 a5 / b1 b2 / m3 m4 m5"
}
