// Helpers that make tracks for tests.
import ./export { Row }
import ./track { Track }

// Reads rows such as "a/1.mp3|Ada|Tides|1/9|disc=2|year=1999". The first four cells are the path,
// the artist, the album and the track number.
pub fn tracks(lines: [Text]) -> List<Track> { lines.map(line => Track.read(row(line))) }

fn row(line: Str) -> Row {
  cells = line.split('|').list()
  var made = Row { path: cells[0], artist: cells[1], album: cells[2], track: cells[3] }
  for cell in cells[4..] {
    (name, some(value)) = cell.cut('=') else panic("expected name=value")
    match name {
      "by" => made.album_artist = value
      "compilation" => made.compilation = value
      "disc" => made.disc = value
      "title" => made.title = value
      "year" => made.year = value
      else => panic("there's no such tag")
    }
  }

  made
}

// Makes a row from the pattern for each number, which takes the place of every #.
pub fn rows(pattern: Str, numbers: [Int]) -> List<Text> {
  numbers.map(number => pattern.replace("#", "{number}"))
}
