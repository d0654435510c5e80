// Helpers that make tracks and plans for tests.
import ./export { Row }
import ./files
import ./inventory { Inventory, Listing }
import ./plan { Plan }
import ./space { Roots, Space }
import ./track { Track }

// Reads rows such as "a/1.mp3|Ada|Tides|1/9|disc=2|year=1999". The first four cells are the path,
// the artist, the album and the track number.
pub fn tracks(lines: [Text]) -> List<Track> { lines.map(line => Track.read(row(line))) }

fn row(line: Str) -> Row {
  cells = line.split('|').list()
  var made = Row { path: cells[0], artist: cells[1], album: cells[2], track: cells[3] }
  for cell in cells[4..] {
    (name, some(value)) = cell.cut('=') else panic("expected name=value")
    match name {
      "by" => made.album_artist = value
      "compilation" => made.compilation = value
      "disc" => made.disc = value
      "title" => made.title = value
      "year" => made.year = value
      else => panic("there's no such tag")
    }
  }

  made
}

// Makes a row from the pattern for each number, which takes the place of every #.
pub fn rows(pattern: Str, numbers: [Int]) -> List<Text> {
  numbers.map(number => pattern.replace("#", "{number}"))
}

// Every test's plan is made here, by all the steps that a run takes. The heap has just the rows'
// files and the `others`. With `is_shelf` it's sorted in place, and otherwise to a shelf that has
// the files `on_shelf`.
pub fn plan_of(
  lines: [Text],
  others: [Text] = [],
  is_shelf: Bool = false,
  on_shelf: [Text] = [],
) -> Plan {
  read = lines.map(line => row(line))
  heap = Listing { files: read.map(one => one.path) + others }
  roots = Roots { heap: "/heap", shelf: if is_shelf { "/heap" } else { "/shelf" } }
  shelf = if is_shelf { heap } else { Listing { files: on_shelf } }
  Plan.make(Inventory.of(read, heap, []), Space.new(shelf, roots))
}

// Returns the tracks' new paths, in the preview's order.
pub fn targets(plan: Plan) -> List<Text> {
  plan.albums.flat_map(album => album.tracks.map(file => file.to))
}

// Returns the paths that each album's tracks come from, all sorted.
pub fn memberships(plan: Plan) -> List<List<Text>> {
  plan.albums.map(album => album.tracks.map(file => file.from).sorted()).sorted()
}

// Names each album by the stems of its files, as in "a1 a2 / b1".
pub fn albums_of(lines: [Text]) -> Text {
  memberships(plan_of(lines))
    .map(paths => paths.map(path => copy files.stem_of(path)).sorted().join(" "))
    .sorted()
    .join(" / ")
}

// Returns each row's new path, having checked that exporting and sorting the shelf moves nothing.
pub fn shelved(lines: [Text], others: [Text] = []) -> List<Text> {
  new_paths = Map.of(plan_of(lines, others).placements(), file => (file.from, file.to))
  moved = lines.map(line => "{new_paths[line.cut('|').0]}|{line.cut('|').1 else ""}")
  expect plan_of(moved, is_shelf: true).placements().filter(file => file.to != file.from) == []
  lines.map(line => new_paths[line.cut('|').0])
}

// Rows for Ada's album of six tracks, in the folder x.
pub fn ada_in_x(numbers: [Int]) -> List<Text> { rows("x/a#.mp3|Ada|Tides|#/6|year=1999", numbers) }

// The generated heaps draw on few values, so that tracks often compete.
pub type Few = Int where 0 <= it <= 3

// Where the tracks of several releases with one title lie.
pub type Filing = at_top | in_one_folder | by_artist | by_release

pub fn Filing.folder(self, artist: Str, title: Str, release: Int) -> Text {
  match self {
    :at_top => ""
    :in_one_folder => "mix/"
    :by_artist => "{artist}/{title}/"
    :by_release => "r{release}/"
  }
}
