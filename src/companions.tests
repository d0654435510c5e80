import ./inventory { Inventory, Leftover, Listing }
import ./plan { Plan }
import ./samples { rows }
import ./space { Roots, Space }

// Says where the extras go, and which of them stay, when the heap also has these other files.
fn placed(lines: [Text], extras: [Text], untagged: [Text] = []) -> List<Text> {
  leftovers = untagged.map(path => Leftover { path, reason: :not_in_export })
  inventory = Inventory { tracks: samples.tracks(lines), extras, leftovers }
  made = Plan.make(inventory, Space.new(Listing {}, Roots { heap: "/heap", shelf: none }))
  stays =
    extras.filter(path => made.kept.has(path) or made.leftovers.any(left => left.path == path))
  made.albums.flat_map(album => album.extras.map(file => file.to))
    + stays.map(path => "{path} stays")
}

const ebb = "x/a.mp3|Ada|Tides|1|title=Ebb"

test "lyrics take their track's new name" {
  lyrics =
    each("x/a.lrc", "x/A.LRC", "x/a.mp3.lrc", "x/Lyrics/a.lrc", "x/ebb.lrc", "x/Ada - Ebb.lrc")
  expect placed([ebb], [lyrics]) == ["Ada/Tides/01 Ebb.lrc"]
  expect placed([ebb], ["x/a.en.lrc", "x/a.jpg", "x/a.txt"])
    == ["Ada/Tides/01 Ebb.en.lrc", "Ada/Tides/01 Ebb.jpg", "Ada/Tides/01 Ebb.txt"]
}

test "lyrics don't go to a track of the same name in another folder" {
  expect placed([ebb, "y/a.mp3|Bo|Summer|1"], ["y/a.lrc", "z/a.lrc"])
    == ["Bo/Summer/01 a.lrc", "z/a.lrc stays"]
}

test "lyrics stay if two artists have a song of that title" {
  expect placed([ebb, "x/b.mp3|Bo|Summer|1|title=Ebb"], ["x/Ebb.lrc"]) == ["x/Ebb.lrc stays"]
}

test "each edition gets the lyrics and the cover that they shared" {
  expect placed([ebb, "x/a.flac|Ada|Tides|1|title=Ebb"], ["x/a.lrc", "x/cover.jpg"]) == [
    "Ada/Tides/01 Ebb.lrc",
    "Ada/Tides/cover.jpg",
    "Ada/Tides [MP3]/01 Ebb.lrc",
    "Ada/Tides [MP3]/cover.jpg",
  ]
}

test "a set gets the pictures above, in and beside its disc folders" {
  discs = rows(each("Tides/CD#/a.mp3|Ada|Tides|1", "Tides/Tides CD#/a.mp3|Ada|Tides|1"), [1, 2])
  expect placed(discs, ["Tides/cover.jpg", "Tides/Scans/p1.png"])
    == ["Ada/Tides/cover.jpg", "Ada/Tides/p1.png"]
  expect placed(rows("x/CD#/a.mp3|Ada|Tides|1", [1, 2]), [
    "x/CD1/cover.jpg", "x/CD2/a.lrc", "x/CD2/cover.jpg",
  ]) == ["Ada/Tides/2-01 a.lrc", "Ada/Tides/cover.jpg", "Ada/Tides/cover (2).jpg"]
}

test "an artist's picture isn't an album's" {
  expect placed(["Ada/Tides/a.mp3|Ada|Tides|1"], ["Ada/folder.jpg"]) == ["Ada/folder.jpg stays"]
}

test "a stray track doesn't take the cover of the folder that it's in" {
  expect placed(rows("x/a#.mp3|Ada|Tides|#", [1, 2]) + ["x/b.mp3|Bo|Summer|1"], ["x/cover.jpg"])
    == ["Ada/Tides/cover.jpg"]
}

test "among several albums, a picture goes by its name, or stays" {
  lines: List<Text> = [
    "a.mp3|Ada|Tides|1",
    "b.mp3|Bo|Gold|1",
    "c.mp3|Cy|Gold|1",
    "d.mp3|Ada|Tides (Mono)|1",
  ]
  expect placed(lines, [
    "Cy - Gold (front).jpg",
    "Gold.jpg",
    "Tides.jpg",
    "Tides (Mono).jpg",
    "cover.jpg",
  ])
    == [
      "Ada/Tides/Tides.jpg",
      "Ada/Tides [Mono]/Tides (Mono).jpg",
      "Cy/Gold/Cy - Gold (front).jpg",
      "Gold.jpg stays",
      "cover.jpg stays",
    ]
}

test "at the top of the heap, only what's named as a cover is one" {
  expect placed(["a.mp3|Ada|Tides|1"], ["cover.jpg", "holiday.jpg"])
    == ["Ada/Tides/cover.jpg", "holiday.jpg stays"]
}

test "music that stays keeps its lyrics and its cover" {
  expect placed(
    rows("x/a#.mp3|Ada|Tides|#", [1, 2, 3, 4]),
    ["x/a1.lrc", "x/b.lrc", "x/cover.jpg"],
    ["x/a1.wav", "x/b.mp3"],
  )
    == [
      "Ada/Tides/01 a1.lrc",
      "Ada/Tides/cover.jpg",
      "x/a1.lrc stays",
      "x/b.lrc stays",
      "x/cover.jpg stays",
    ]
}

test "a picture among several albums' folders isn't taken by one whose title is in its path" {
  (folder, title) = each(("Ada", "Ada"), ("Music", "Us"))
  expect placed(
    ["{folder}/{title}/a.mp3|Ada|{title}|1", "{folder}/Tides/a.mp3|Ada|Tides|1"],
    ["{folder}/folder.jpg"],
  ) == ["{folder}/folder.jpg stays"]
}

test "a folder with albums below it isn't a folder of pictures, whatever its name" {
  expect placed(
    ["a.mp3|Ada|Tides|1", "Art Blakey/Moanin/a.mp3|Art Blakey|Moanin|1"],
    ["Art Blakey/portrait.jpg"],
  ) == ["Art Blakey/portrait.jpg stays"]
}

test "a disc that stays keeps the cover of its set" {
  expect placed(rows("x/CD1/a#.mp3|Ada|Tides|#", [1, 2]), ["x/cover.jpg"], ["x/CD2/b.mp3"])
    == ["Ada/Tides/cover.jpg", "x/cover.jpg stays"]
}
