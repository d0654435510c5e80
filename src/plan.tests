import ./samples { Few, memberships, plan_of, rows, targets }

test "an artist's albums share one folder, however each spells the name" {
  expect targets(plan_of(["a.MP3|Larks, The|A|1", "b.mp3|The Larks|B|1", "c.mp3|The Larks|C|1"]))
    == ["The Larks/A/01 a.mp3", "The Larks/B/01 b.mp3", "The Larks/C/01 c.mp3"]
  expect targets(plan_of(["a.mp3|Larks|A|1"], on_shelf: ["The Larks/B/01 b.mp3"]))
    == ["The Larks/A/01 a.mp3"]
}

test "the fullest copy gets the plain name, and others get their format or a number" {
  expect targets(
    plan_of(["a.mp3|Ada|Tides|1", "b.flac|Ada|TIDES|1"] + rows("x/c#.mp3|Ada|Tides|#", [1, 2]))
  )
    == [
      "Ada/TIDES [FLAC]/01 b.flac",
      "Ada/Tides/01 c1.mp3",
      "Ada/Tides/02 c2.mp3",
      "Ada/Tides [2]/01 a.mp3",
    ]
}

test "a folder with music that isn't remembered is never joined" {
  there = each("Ada/Tides/01 Other.mp3", "Ada/tides/CD1/01 Other.mp3")
  expect targets(plan_of(["a.mp3|Ada|Tides|1"], on_shelf: [there])) == ["Ada/Tides [2]/01 a.mp3"]
}

test "a file in the way of a folder is avoided" {
  expect targets(plan_of(["a.mp3|Ada|Tides|1"], on_shelf: ["Ada"])) == ["Ada_/Tides/01 a.mp3"]
  expect targets(plan_of(["a.mp3|Ada|Tides|1"], on_shelf: ["Ada/Tides"]))
    == ["Ada/Tides [MP3]/01 a.mp3"]
}

test "when the shelf is the heap, a newcomer joins its album there" {
  shelf: List<Text> = ["Ada/Tides/01 Ebb.mp3", "new/Flow.mp3"]
  expect targets(plan_of(["{shelf[0]}|Ada|Tides|1", "{shelf[1]}|Ada|Tides|2"], is_shelf: true))
    == ["Ada/Tides/01 Ebb.mp3", "Ada/Tides/02 Flow.mp3"]
}

test "tracks that are in place stay there, though the export lacks the rest of their album" {
  (first, second) = ("Ada/Tides/01 Ebb.mp3", "Ada/Tides/02 Flow.mp3")
  row = "{first}|Ada|Tides|1|title=Ebb"
  expect targets(plan_of([row], [second], is_shelf: true)) == [first]

  // That doesn't let a track join music that it may compete with, or take a new number beside it.
  expect targets(plan_of([row, "b.mp3|Ada|Tides|2"], [second], is_shelf: true))
    == ["Ada/Tides [2]/01 Ebb.mp3", "Ada/Tides [2]/02 b.mp3"]
  expect targets(plan_of(["{first}|Ada|Tides|2|title=Ebb"], [second], is_shelf: true))
    == ["Ada/Tides [2]/02 Ebb.mp3"]
}

test "a file never gets a name that another has yet to give up" {
  shelf: List<Text> = ["Ada/Tides/01 X.mp3", "Ada/Tides/02 X.mp3"]
  expect targets(plan_of(["{shelf[0]}|Ada|Tides|2", "{shelf[1]}|Ada|Tides|1"], is_shelf: true))
    == ["Ada/Tides/01 X (2).mp3", "Ada/Tides/02 X (2).mp3"]
}

test "a track of no known album stays" {
  plan = plan_of(["a.mp3|Ada||"])
  expect plan.albums.is_empty()
    and plan.leftovers == [Leftover { path: "a.mp3", reason: :no_album }]
}

data Sketch {
  folder: Few,
  artist: Few,
  album: Few,
  number: Few,
  disc: Few,
  year: Few,
  is_flac: Bool,
  has_lyrics: Bool,
}

const folders: List<Text> = ["", "x/", "x/CD2/", "y/"]
const artists: List<Text> = ["Ada", "Bo", "Ada & Bo", "Cy"]
const titles: List<Text> = ["Tides", "Tidse", "Tides (Mono)", "Gold"]

fn Sketch.path(self, at: Int) -> Text {
  "{folders[@folder]}t{at}.{if @is_flac { "flac" } else { "mp3" }}"
}

fn Sketch.line(self, at: Int, guest: Str = "") -> Text {
  tags = "{@number}|disc={@disc}|year={@year * 1000}|title=Song"
  "{@path(at)}|{artists[@artist]}{guest}|{titles[@album]}|{tags}"
}

test "any heap is shelved whole, with no two files at one place" (sketches: List<Sketch>) {
  lines = List.filled_by(sketches.size, at => sketches[at].line(at))
  paths = List.filled_by(sketches.size, at => sketches[at].path(at))
  lyrics = List.filled_by(sketches.size, at => if sketches[at].has_lyrics {
    "{paths[at]}.lrc"
  } else {
    ""
  })

  albums = plan_of(lines, lyrics.filter(path => not path.is_empty())).albums
  expect albums.flat_map(album => album.tracks.map(file => file.from)).sorted() == paths.sorted()
  expect Set.of(albums.map(album => album.folder.lower_ascii())).size == albums.size

  for album in albums {
    // Every title is the same, so a second file at one place would have needed a "(2)".
    places = album.tracks.map(file => copy files.stem_of(file.to).words().first() else "")
    if not album.label.is_compilation { expect Set.of(places).size == places.size }
    expect album.tracks.all(
      file => files.folder_of(file.to) == album.folder and not file.to.contains("Song (2)")
    )

    for file in album.tracks {
      if not lyrics.has("{file.from}.lrc") { continue }
      expect album.extras.has(Placement {
        from: "{file.from}.lrc",
        to: "{album.folder}/{files.stem_of(file.to)}.lrc",
      })
    }
  }
}

test "crediting a guest changes no album" (sketches: List<(Sketch, Bool)>) {
  plain = List.filled_by(sketches.size, at => sketches[at].0.line(at))
  credited = List.filled_by(
    sketches.size,
    at => sketches[at].0.line(at, if sketches[at].1 { " feat. Di" } else { "" }),
  )
  expect memberships(plan_of(credited)) == memberships(plan_of(plain))
}

// One track of a known collection, and what has happened to it.
type Fate = intact | lost | strayed | misspelled | duet | no_year | no_total

// The pattern for each release's rows, where # is the number.
const collection: List<Text> = [
  "Ada|Night Ferry|#/6|year=1999",
  "Ada|Night Ferry (Deluxe)|#/6|year=1999",
  "Bo|Night Ferry|#/6|year=2004",
  "Ada|Greatest Hits|#/6|year=2010",
  "Bo|Greatest Hits|#/6|year=2010",
  "Artist #|Greatest Hits|#/6|by=Various Artists|year=2010",
]

test "a known collection is put back together, whatever happened to its tracks" (
  fates: [Fate; 30],
) {
  var lines = List<Text>(), expected = List<List<Text>>()
  for release, pattern in collection {
    var members = List<Text>()
    for number in 1..=6 {
      // The first stays, since nothing could tell an album's last stray from a guest on its
      // namesake.
      fate: Fate = if number == 1 { :intact } else { fates[release * 5 + number - 2] }
      path = if fate == :strayed { "{release}_{number}.mp3" } else { "r{release}/{number}.mp3" }
      tags = match fate {
        :lost => continue
        :intact | :strayed => pattern
        :misspelled => pattern.replace("Ferry", "Fery").replace("Greatest", "GRAETEST")
        :duet => pattern.replace_first("|", " & Cy|")
        :no_year => pattern.cut_text("|year").0
        :no_total => pattern.replace("/6", "")
      }

      lines.append(rows("{path}|{tags}", [number]))
      members.push(path)
    }

    expected.push(members.sorted())
  }

  expect memberships(plan_of(lines)) == expected.sorted()
}

test "a shelved set stays as it is, though each disc is tagged as the only one" {
  shelf: List<Text> = ["Ada/Tides/1-01 Ebb.mp3", "Ada/Tides/2-01 Flow.mp3"]
  disc = each("1", "1/1")
  expect targets(plan_of(shelf.map(path => "{path}|Ada|Tides|1|disc={disc}"), is_shelf: true))
    == shelf
}

// How the heap shows which disc of a set a track is on, and what its number is.
type DiscMark = tag | title | folder | folder_and_wrong_tag | file_name
type Numbering = tags | high_tags | file_names | sides

test "what's been shelved stays in place when it's exported and shelved again" {
  (mark, numbering) = (each(DiscMark.all), each(Numbering.all))
  artist = each("Ada", "Artist #")
  var tags_by_path = Map<Text, Text>()
  for disc in 1..=2 {
    (folder, album, disc_tag) = match mark {
      :tag => ("x/", "Tides", "{disc}")
      :title => ("x/", "Tides CD{disc}", "1/1")
      :folder => ("x/CD{disc}/", "Tides", "")
      :folder_and_wrong_tag => ("x/CD{disc}/", "Tides", "1/1")
      :file_name => ("x/{disc}-", "Tides", "")
    }

    for number in 1..=3 {
      track = match numbering {
        :tags => "{number}"
        :high_tags => "{100 + number}"
        :file_names => ""
        :sides => "A{number}"
      }

      stem = match numbering {
        :tags | :file_names => "0{number} t{disc}"
        :high_tags => "{track} t{disc}"
        :sides => "{track} t{disc}"
      }

      tags = "{artist}|{album}|{track}|disc={disc_tag}|title=Song {disc} #"
      tags_by_path["{folder}{stem}.mp3"] = tags.replace("#", "{number}")
    }
  }

  shelved = plan_of(tags_by_path.map((path, tags) => "{path}|{tags}")).placements()
  shelf = shelved.map(file => file.to)
  again =
    targets(plan_of(shelved.map(file => "{file.to}|{tags_by_path[file.from]}"), is_shelf: true))
  expect again == shelf
}

test "a system's folder on the shelf isn't taken for an artist's" {
  expect targets(plan_of(["a.mp3|Trash|Tides|1"], on_shelf: [".Trash/old.txt"]))
    == ["Trash/Tides/01 a.mp3"]
}
