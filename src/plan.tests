import ./inventory { Listing }
import ./samples { rows }
import ./space { Roots }

const apart = Roots { heap: "/heap", shelf: "/shelf" }
const in_place = Roots { heap: "/music", shelf: "/music" }

fn targets(lines: [Text], shelf: [Text] = [], roots: Roots = apart) -> List<Text> {
  inventory = Inventory { tracks: samples.tracks(lines) }
  plan = Plan.make(inventory, Space.new(Listing { files: shelf }, roots))
  plan.albums.flat_map(album => album.tracks.map(placement => placement.to))
}

test "an artist's albums share one folder, however each spells the name" {
  expect targets(["a.MP3|Larks, The|A|1", "b.mp3|The Larks|B|1", "c.mp3|The Larks|C|1"])
    == ["The Larks/A/01 a.mp3", "The Larks/B/01 b.mp3", "The Larks/C/01 c.mp3"]
  expect targets(["a.mp3|Larks|A|1"], ["The Larks/B/01 b.mp3"]) == ["The Larks/A/01 a.mp3"]
}

test "the fullest copy gets the plain name, and others get their format or a number" {
  expect targets(["a.mp3|Ada|Tides|1", "b.flac|Ada|TIDES|1"] + rows("x/c#.mp3|Ada|Tides|#", [1, 2]))
    == [
      "Ada/TIDES [FLAC]/01 b.flac",
      "Ada/Tides/01 c1.mp3",
      "Ada/Tides/02 c2.mp3",
      "Ada/Tides [2]/01 a.mp3",
    ]
}

test "an album that's on the shelf already is never added to" {
  there = each("Ada/Tides/01 Other.mp3", "Ada/tides/CD1/01 Other.mp3")
  expect targets(["a.mp3|Ada|Tides|1"], [there]) == ["Ada/Tides [2]/01 a.mp3"]
}

test "a file in the way of a folder is avoided" {
  expect targets(["a.mp3|Ada|Tides|1"], ["Ada"]) == ["Ada_/Tides/01 a.mp3"]
  expect targets(["a.mp3|Ada|Tides|1"], ["Ada/Tides"]) == ["Ada/Tides [MP3]/01 a.mp3"]
}

test "when the shelf is the heap, a newcomer joins its album there" {
  shelf: List<Text> = ["Ada/Tides/01 Ebb.mp3", "new/Flow.mp3"]
  expect targets(["{shelf[0]}|Ada|Tides|1", "{shelf[1]}|Ada|Tides|2"], shelf, in_place)
    == ["Ada/Tides/01 Ebb.mp3", "Ada/Tides/02 Flow.mp3"]
}

test "a file never gets a name that another has yet to give up" {
  shelf: List<Text> = ["Ada/Tides/01 X.mp3", "Ada/Tides/02 X.mp3"]
  expect targets(["{shelf[0]}|Ada|Tides|2", "{shelf[1]}|Ada|Tides|1"], shelf, in_place)
    == ["Ada/Tides/01 X (2).mp3", "Ada/Tides/02 X (2).mp3"]
}

test "a track of no known album stays" {
  plan =
    Plan.make(Inventory { tracks: samples.tracks(["a.mp3|Ada||"]) }, Space.new(Listing {}, apart))
  expect plan.albums.is_empty()
    and plan.leftovers == [Leftover { path: "a.mp3", reason: :no_album }]
}
