import ./samples

fn single(line: Str) -> Release { Release.of(samples.tracks([line])[0]) }

test "a release has room only for a free place in its own edition" {
  release = single("a.mp3|Ada|Tides|1")
  expect release.has_room_for(single("b.mp3|Ada|Tides|2"))
  expect release.has_room_for(single("b.mp3|Ada|Tides|1|disc=2"))
  expect not release.has_room_for(single("b.flac|Ada|Tides|01/9|disc=1"))
  expect not release.has_room_for(single("b.mp3|Ada|Tides (Deluxe)|2"))
}

test "tracks with no number compete by title" {
  release = single("a.mp3|Ada|Tides||title=Ebb")
  expect release.has_room_for(single("b.mp3|Ada|Tides||title=Flow"))
  expect not release.has_room_for(single("b.mp3|Ada|Tides||title=EBB"))
}

test "tracks are listed in playing order" {
  var release = single("a.mp3|Ada|Tides|1|disc=2")
  for line in ["b.mp3|Ada|Tides|", "c.mp3|Ada|Tides|10", "d.mp3|Ada|Tides|9"] {
    release.absorb(single(line))
  }

  expect release.in_order().map(track => track.path) == ["d.mp3", "c.mp3", "b.mp3", "a.mp3"]
}
