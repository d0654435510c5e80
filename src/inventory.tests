fn track_paths(inventory: Inventory) -> List<Text> { inventory.tracks.map(track => track.path) }

test "a row's path may be written in several ways" {
  written =
    each("x/é.mp3", "./x/é.mp3", `x\é.mp3`, "heap/x/é.mp3", "/music/heap/x/é.mp3", "x/e\u{301}.mp3")
  heap = Listing { files: ["x/é.mp3"] }
  inventory = Inventory.of([Row { path: written }], heap, ["./heap/", "/music/heap"])
  expect track_paths(inventory) == ["x/é.mp3"] and inventory.absent.is_empty()
}

test "a row can't name a file outside the heap" {
  row = Row { path: each("../a.mp3", "/elsewhere/a.mp3", "x/../../a.mp3", "") }
  inventory = Inventory.of([row], Listing { files: ["a.mp3"] }, ["/heap"])
  expect inventory.tracks.is_empty() and inventory.absent == [row]
}

test "every file is a track, an extra or a leftover" {
  rows = [
    Row { line: 2, path: "same.mp3", album: "X" },
    Row { line: 3, path: "./same.mp3", album: "X" },
    Row { line: 4, path: "differs.mp3", album: "X" },
    Row { line: 5, path: "differs.mp3", album: "Y" },
    Row { line: 6, path: "cover.jpg", album: "X" },
    Row { line: 7, path: "link.mp3", album: "X" },
  ]
  heap = Listing {
    files: ["same.mp3", "differs.mp3", "cover.jpg", "new.mp3", "rip.log"],
    special: ["link.mp3"],
  }

  inventory = Inventory.of(rows, heap, [])
  expect track_paths(inventory) == ["same.mp3"] and inventory.extras == ["cover.jpg"]
  expect inventory.leftovers.map(left => "{left.path} {left.reason.name}") == [
    "differs.mp3 conflicting_rows",
    "new.mp3 not_in_export",
    "rip.log other_kind",
    "link.mp3 not_a_file",
  ]
}

test "a shelved track waits for a new export only if its album's files have changed" {
  (gone, is_on_shelf) = (each("Tides CD2", "Gold"), each(true, false))
  rows = [Row { path: "x/a.mp3", album: "Tides" }, Row { path: "gone.mp3", album: gone }]
  heap = Listing { files: ["x/a.mp3", "x/new.mp3"] }
  inventory = Inventory.of(rows, heap, [], if is_on_shelf { heap.files } else { [] })
  waits = is_on_shelf and gone != "Gold"
  expect inventory.leftovers.has(Leftover { path: "x/a.mp3", reason: :out_of_date }) == waits
  expect inventory.tracks.is_empty() == waits
}
