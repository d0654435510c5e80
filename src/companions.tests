import server/scenarios
import ./samples { plan_of, rows }
import ./scenes { expect_preview }

// Says where the extras go, and which of them stay, when the heap also has these other files.
fn placed(lines: [Text], extras: [Text], untagged: [Text] = []) -> List<Text> {
  made = plan_of(lines, extras + untagged)
  stays =
    extras.filter(path => made.kept.has(path) or made.leftovers.any(left => left.path == path))
  made.albums.flat_map(album => album.extras.map(file => file.to))
    + stays.map(path => "{path} stays")
}

const ebb = "x/a.mp3|Ada|Tides|1|title=Ebb"

test "lyrics take their track's new name" {
  lyrics =
    each("x/a.lrc", "x/A.LRC", "x/a.mp3.lrc", "x/Lyrics/a.lrc", "x/ebb.lrc", "x/Ada - Ebb.lrc")
  expect placed([ebb], [lyrics]) == ["Ada/Tides/01 Ebb.lrc"]
  expect placed([ebb], ["x/a.en.lrc", "x/a.jpg", "x/a.txt"])
    == ["Ada/Tides/01 Ebb.en.lrc", "Ada/Tides/01 Ebb.jpg", "Ada/Tides/01 Ebb.txt"]
}

test "lyrics don't go to a track of the same name in another folder" {
  expect placed([ebb, "y/a.mp3|Bo|Summer|1"], ["y/a.lrc", "z/a.lrc"])
    == ["Bo/Summer/01 a.lrc", "z/a.lrc stays"]
}

test "lyrics stay if two artists have a song of that title" {
  expect placed([ebb, "x/b.mp3|Bo|Summer|1|title=Ebb"], ["x/Ebb.lrc"]) == ["x/Ebb.lrc stays"]
}

test "each edition gets the lyrics and the cover that they shared" {
  expect placed([ebb, "x/a.flac|Ada|Tides|1|title=Ebb"], ["x/a.lrc", "x/cover.jpg"]) == [
    "Ada/Tides/01 Ebb.lrc",
    "Ada/Tides/cover.jpg",
    "Ada/Tides [MP3]/01 Ebb.lrc",
    "Ada/Tides [MP3]/cover.jpg",
  ]
}

test "a set gets the pictures above, in and beside its disc folders" {
  discs = rows(each("Tides/CD#/a.mp3|Ada|Tides|1", "Tides/Tides CD#/a.mp3|Ada|Tides|1"), [1, 2])
  expect placed(discs, ["Tides/cover.jpg", "Tides/Scans/p1.png"])
    == ["Ada/Tides/p1.png", "Ada/Tides/cover.jpg"]
  expect placed(rows("x/CD#/a.mp3|Ada|Tides|1", [1, 2]), [
    "x/CD1/cover.jpg", "x/CD2/a.lrc", "x/CD2/cover.jpg",
  ]) == ["Ada/Tides/2-01 a.lrc", "Ada/Tides/cover.jpg", "Ada/Tides/cover (2).jpg"]
}

test "lyrics go to the track beside them, and to neither of two namesakes in the disc folders" {
  discs = rows("x/CD#/a.mp3|Ada|Tides|1|title=Song #", [1, 2])
  expect placed(discs + ["x/a.mp3|Ada|Tides|2|title=Ebb"], ["x/a.lrc"])
    == ["Ada/Tides/1-02 Ebb.lrc"]

  // It still goes with the set, under its own name.
  expect placed(discs, ["x/a.lrc"]) == ["Ada/Tides/a.lrc"]
}

test "an artist's picture isn't an album's" {
  expect placed(["Ada/Tides/a.mp3|Ada|Tides|1"], ["Ada/folder.jpg"]) == ["Ada/folder.jpg stays"]
}

test "a stray track doesn't take the cover of the folder that it's in" {
  expect placed(rows("x/a#.mp3|Ada|Tides|#", [1, 2]) + ["x/b.mp3|Bo|Summer|1"], ["x/cover.jpg"])
    == ["Ada/Tides/cover.jpg"]
}

test "among several albums, a picture goes by its name, or stays" {
  lines: List<Text> = [
    "a.mp3|Ada|Tides|1",
    "b.mp3|Bo|Gold|1",
    "c.mp3|Cy|Gold|1",
    "d.mp3|Ada|Tides (Mono)|1",
  ]
  expect placed(lines, [
    "Cy - Gold (front).jpg",
    "Gold.jpg",
    "Tides.jpg",
    "Tides (Mono).jpg",
    "cover.jpg",
  ])
    == [
      "Ada/Tides/Tides.jpg",
      "Ada/Tides [Mono]/Tides (Mono).jpg",
      "Cy/Gold/Cy - Gold (front).jpg",
      "Gold.jpg stays",
      "cover.jpg stays",
    ]
}

test "at the top of the heap, only what's named as a cover is one" {
  expect placed(["a.mp3|Ada|Tides|1"], ["cover.jpg", "holiday.jpg"])
    == ["Ada/Tides/cover.jpg", "holiday.jpg stays"]
}

test "music that stays keeps its lyrics and its cover" {
  expect placed(
    rows("x/a#.mp3|Ada|Tides|#", [1, 2, 3, 4]),
    ["x/a1.lrc", "x/b.lrc", "x/cover.jpg"],
    ["x/a1.wav", "x/b.mp3"],
  )
    == [
      "Ada/Tides/01 a1.lrc",
      "Ada/Tides/cover.jpg",
      "x/a1.lrc stays",
      "x/b.lrc stays",
      "x/cover.jpg stays",
    ]
}

test "a picture among several albums' folders isn't taken by one whose title is in its path" {
  (folder, title) = each(("Ada", "Ada"), ("Music", "Us"))
  expect placed(
    ["{folder}/{title}/a.mp3|Ada|{title}|1", "{folder}/Tides/a.mp3|Ada|Tides|1"],
    ["{folder}/folder.jpg"],
  ) == ["{folder}/folder.jpg stays"]
}

test "a folder with albums below it isn't a folder of pictures, whatever its name" {
  expect placed(
    ["a.mp3|Ada|Tides|1", "Art Blakey/Moanin/a.mp3|Art Blakey|Moanin|1"],
    ["Art Blakey/portrait.jpg"],
  ) == ["Art Blakey/portrait.jpg stays"]
}

test "a disc that stays keeps the cover of its set" {
  expect placed(rows("x/CD1/a#.mp3|Ada|Tides|#", [1, 2]), ["x/cover.jpg"], ["x/CD2/b.mp3"])
    == ["Ada/Tides/cover.jpg", "x/cover.jpg stays"]
}

// The generated heaps have three albums of four tracks, and know whose each picture and lyrics is.
type Layout = own_folder | disc_folders | format_folders | loose

// What a track's own companion is called.
type Naming =
  | absent
  | stem
  | file_name
  | language
  | title
  | artist_and_title
  | side_folder
  | picture

data AlbumSketch {
  layout: Layout,
  namings: [Naming; 4],
  strays: [Bool; 2],  // Whether the second and the fourth track lie at the top of the heap.
  has_mp3_copy: Bool,
  has_untagged_track: Bool,
}

// `expected` has each companion with a track that it has to follow, and the ending that it gets
// after that track's name. It has no ending if it belongs to the whole album.
type Heap {
  lines: List<Text> = [],
  untagged: List<Text> = [],
  expected: List<(Text, Text, Text?)> = [],
  staying: List<Text> = [],
}

// Returns the companion's path below its track's folder, and the ending that it keeps.
fn Naming.file(self, stem: Str, title: Str) -> (Text, Text)? {
  match self {
    :absent => none
    :stem => ("{stem.upper_ascii()}.LRC", ".lrc")
    :file_name => ("{stem}.flac.lrc", ".lrc")
    :language => ("{stem}.fr.srt", ".fr.srt")
    :title => ("{title}.txt", ".txt")
    :artist_and_title => ("Ada - {title}.lrc", ".lrc")
    :side_folder => ("Lyrics/{stem}.lrc", ".lrc")
    :picture => ("{stem}.png", ".png")
  }
}

fn AlbumSketch.folder(self, home: Str, number: Int, format: Str) -> Text {
  if number % 2 == 0 and @strays[number / 2 - 1] { return "" }
  match @layout {
    :own_folder => home
    :disc_folders => "{home}CD{(number + 1) / 2}/"
    :format_folders => "{home}{format}/"
    :loose => ""
  }
}

// Returns the track's path. Tracks in folders have the same names and titles on every album.
fn Heap.add_track(
  edit self,
  album: Str,
  home: Str,
  sketch: AlbumSketch,
  number: Int,
  format: Str,
) -> Text {
  folder = sketch.folder(home, number, format)
  mark = if folder.is_empty() { "{album} {number}" } else { "{number}" }
  path = "{folder}t{mark}.{format}"
  disc = if sketch.layout == :disc_folders { (number + 1) / 2 } else { 1 }
  @lines.push("{path}|Ada|{album}|{number}|disc={disc}|title=Song {mark}")

  // The companion lies beside the FLAC, and is the MP3's too if that's there and it could be.
  naming = sketch.namings[number - 1]
  is_shared = naming != :file_name and folder == sketch.folder(home, number, "flac")
  if (format == "flac" or is_shared)
      and naming.file("t{mark}", "Song {mark}") is some((name, ending)) {
    @expected.push(("{folder}{name}", path, ending))
  }

  path
}

fn Heap.add_album(edit self, album: Str, home: Str, sketch: AlbumSketch) {
  var pictures: List<Text> = ["Ada - {album} (front).jpg"]
  if sketch.layout != :loose {
    pictures = [
      "cover.jpg",
      "notes.txt",
      "Ada - {album} (back).jpg",
      "Scans/Booklet/p1.png",
      "Scans/CD1/p2.png",
      "Artwork/600 dpi/Inside/p3.png",
    ].map(name => "{home}{name}")
    if sketch.has_untagged_track {
      folder = sketch.folder(home, 1, "flac")
      @untagged.push("{folder}extra.flac")
      @staying.append(pictures + ["{folder}extra.lrc"])
    }
  }

  if sketch.layout == :disc_folders { pictures.push("{home}CD2/disc.jpg") }
  formats: List<Text> = if sketch.has_mp3_copy { ["flac", "mp3"] } else { ["flac"] }
  for format in formats {
    first = @add_track(album, home, sketch, 1, format)
    for number in 2..=4 { _ = @add_track(album, home, sketch, number, format) }
    for picture in pictures { @expected.push((picture, first, none)) }
  }
}

type Parent = Int where 0 <= it <= 3

test "each picture and lyrics file goes with its own tracks, and with no others" (
  sketches: [AlbumSketch; 3],
  parent: Parent,
) {
  // Two of these have an album's title in them, and one has a word for pictures.
  above = ["", "Ada/", "Music/", "Pop Art/"][parent]
  var heap = Heap {
    lines: rows("{above}Gold/t#.mp3|Bo|Gold|#|title=Song #", [1, 2, 3, 4, 5]),
    staying: ["{above}portrait.jpg", "Photos/cover.jpg", "gone/t1.lrc"],
  }

  for at, album in ["Ada", "Us", "Tides"] { heap.add_album(album, "{above}{album}/", sketches[at]) }

  companions = Set.of(heap.expected.map(entry => entry.0) + heap.staying).keys()
  made = plan_of(heap.lines, companions + heap.untagged)
  shelved = Map.of(made.albums.flat_map(album => album.tracks), file => (file.from, file.to))
  expected = heap.expected.map(((path, track, ending)) => {
    to = shelved[track]
    name = if ending is some(end) { "{files.stem_of(to)}{end}" } else { copy files.name_of(path) }
    "{path} -> {files.folder_of(to)}/{name}"
  })

  extras = made.albums.flat_map(album => album.extras)
  expect extras.map(file => "{file.from} -> {file.to}").sorted() == expected.sorted()
  expect (made.kept.keys() + made.leftovers.map(left => left.path)).sorted()
    == (heap.staying + heap.untagged).sorted()
}

test "lyrics aren't given to a track whose name is only nearly theirs" {
  expect placed(["Intro.mp3|Ada|Tides|1", "intro.mp3|Bo|Gold|1"], ["Intro.lrc", "intro.lrc"])
    == ["Ada/Tides/01 Intro.lrc", "Bo/Gold/01 intro.lrc"]
  expect placed(["Mr.mp3|Ada|Tides|1", "b.mp3|Bo|Gold|1|title=Mr. Blue"], ["Mr. Blue.lrc"])
    == ["Bo/Gold/01 Mr. Blue.lrc"]
}

test "a stray track's lyrics don't go to the album that it lay beside" {
  (lyrics, ending) =
    each(("b.zh-Hans.lrc", ".zh-Hans.lrc"), ("Ebb.en.lrc", ".en.lrc"), ("01 Ebb.lrc", ".lrc"))
  expect placed(rows("x/a#.mp3|Ada|Tides|#", [1, 2]) + ["x/b.mp3|Bo|Gold|1|title=Ebb"], [
    "x/{lyrics}",
  ]) == ["Bo/Gold/01 Ebb{ending}"]
}

test "however lyrics name their track and language, they go to it and not to a near namesake" {
  name = each("Intro", "Intro.mp3", "Mr. Blue", "Bo - Mr. Blue", "3 Mr. Blue", "03 - Mr. Blue")
  ending = "{each("", ".en", ".eng", ".pt_BR", ".zh-Hans")}.lrc"
  lines = ["x/Intro.mp3|Bo|Gold|3|title=Mr. Blue"]
    + ["intro", "Mr", "Bo - Mr", "3 Mr"].map(stem => "x/{stem}.mp3|Ada|Tides||title=Song {stem}")
  expect placed(lines, ["x/{name}{ending}"]) == ["Bo/Gold/03 Mr. Blue{ending}"]
}

test "pictures deep in an album's folder of scans follow it, but a tree of photos doesn't" {
  expect placed([ebb], ["x/Scans/CD1/disc.jpg"]) == ["Ada/Tides/disc.jpg"]
  expect placed(["a.mp3|Ada|Tides|1"], ["Pictures/Spain/beach.jpg"])
    == ["Pictures/Spain/beach.jpg stays"]
}

test "a disc that stays keeps a cover that's named after its set" {
  expect placed(rows("x/CD1/a#.mp3|Ada|Tides|#", [1, 2]), ["x/Tides.jpg"], ["x/CD2/b.mp3"])
    == ["Ada/Tides/Tides.jpg", "x/Tides.jpg stays"]
}

test "two copies in one folder each get its lyrics, its cover and its scans" with scenarios {
  export_text = """
    path,artist,album,title,track,year
    x/a.flac,Ada,Tides,Ebb,1/2,1999
    x/b.flac,Ada,Tides,Flow,2/2,1999
    x/a.mp3,Ada,Tides,Ebb,1/2,1999
    x/b.mp3,Ada,Tides,Flow,2/2,1999
    """
  expected = """
    Ada/Tides (1999)/  (album, 2 tracks)
      01 Ebb.flac    <- x/a.flac
      02 Flow.flac   <- x/b.flac
      01 Ebb.en.lrc  <- x/a.en.lrc
      02 Flow.txt    <- x/flow.txt
      back.png       <- x/Scans/back.png
      cover.jpg      <- x/cover.jpg

    Ada/Tides (1999) [MP3]/  (album, 2 tracks)
      01 Ebb.mp3     <- x/a.mp3
      02 Flow.mp3    <- x/b.mp3
      01 Ebb.en.lrc  <- x/a.en.lrc
      02 Flow.txt    <- x/flow.txt
      back.png       <- x/Scans/back.png
      cover.jpg      <- x/cover.jpg

    Staying where they are:
      holiday.jpg: it doesn't clearly belong to any music that's being shelved

    4 tracks in 2 releases. 0 releases are incomplete.
    """
  expect_preview(export_text, expected, [
    "x/a.en.lrc", "x/flow.txt", "x/Scans/back.png", "x/cover.jpg", "holiday.jpg",
  ])
}
