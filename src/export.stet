// Reads the tag export: a table with a header line and a row for each file.
import csv
import unicode
import ./files

// The columns that are understood. A heading is compared by its letters alone, in lower case. If an
// export has several headings for a column, the first listed here that has a value is used.
table Column   | headings: Str {
  path         | "path filepath fullpath sourcefile location file filename"
  artist       | "artist trackartist"
  album_artist | "albumartist band"
  album        | "album albumtitle"
  edition      | "edition albumversion albumdisambig"
  title        | "title tracktitle name"
  track        | "tracknumber trackno track"
  track_total  | "tracktotal totaltracks trackcount"
  disc         | "discnumber discno disknumber disc disk partofset"
  disc_total   | "disctotal totaldiscs disccount"
  year         | "year date"
  compilation  | "compilation comp"
}

// One file's tags, as they were written. A tag that's absent is empty.
pub data Row {
  line: Int = 0,
  path: Text,
  artist: Text = "",
  album_artist: Text = "",
  album: Text = "",
  edition: Text = "",
  title: Text = "",
  track: Text = "",
  track_total: Text = "",
  disc: Text = "",
  disc_total: Text = "",
  year: Text = "",
  compilation: Text = "",
}

pub data Unreadable { reason: Text }

pub fn parse(bytes: [u8]) -> List<Row> {
  text = decode(bytes) else fail Unreadable { reason: "it isn't UTF-8 or UTF-16 text" }
  separator = csv.guess_separator(text)
  quoted = parse_table(text, separator, :allow_stray) catch e {
    // Tab-separated exports seldom quote their cells, so a quote there may be just part of a title.
    if separator != '\t' { fail e }
    return parse_table(text, separator, :off)
  }

  // If cells aren't quoted, two quotes in titles may pass for a pair, and hide the rows between.
  bare = parse_table(text, separator, :off) catch _ { return quoted }
  if music_count(bare) > music_count(quoted) { bare } else { quoted }
}

fn music_count(rows: [Row]) -> Int { rows.count(row => files.kind_of(row.path) == :music) }

fn decode(bytes: [u8]) -> Text? {
  is_little_endian = bytes.starts_with([0xff, 0xfe])
  if not is_little_endian and not bytes.starts_with([0xfe, 0xff]) { return try bytes.utf8() }

  var units = List<u16>()
  for at in 2..bytes.size by 2 {
    units.push(try if is_little_endian { bytes.le16(at) } else { bytes.be16(at) })
  }

  Text.from_utf16(units)
}

fn parse_table(text: Str, separator: csv.Separator, quotes: csv.QuoteMode) -> List<Row> {
  leniency = csv.Leniency { quotes, trim_around_quotes: true, allow_lone_cr: true }
  repaired = csv.repair(text, separator, leniency)
  var reader = csv.reader(repaired, separator), rows = List<Row>()
  if not advance(edit reader) { fail Unreadable { reason: "it's empty" } }

  header = Header.read(reader.row)
  while advance(edit reader) {
    if reader.row.all(cell => cell.is_blank()) { continue }
    if reader.row.size > header.width {
      fail Unreadable { reason: "line {reader.line}: the row has more cells than the header" }
    }

    rows.push(header.row(reader.row, reader.line))
  }

  rows
}

fn advance(edit reader: csv.Reader) -> Bool {
  reader.next() catch e {
    fail Unreadable { reason: "line {e.line}: {e.kind.message()}" }
  }
}

// `positions` says where each column's cells are in a row, with the preferred one first.
type Header { width: Size, positions: Map<Column, List<Int>> }

fn Header.read(cells: [Text]) -> Header {
  headings = cells.map(cell => letters_of(cell))
  positions = Map.of(Column.all, column => {
    (column, column.headings.words().filter_map(name => headings.find_where(h => h == name)))
  })

  for required in [Column.path, Column.album] {
    if positions[required].is_empty() {
      fail Unreadable { reason: "its first line doesn't name a \"{required.name}\" column" }
    }
  }

  Header { width: cells.size, positions }
}

fn letters_of(heading: Str) -> Text {
  var letters = ""
  for c in heading.chars {
    if unicode.is_letter(c) { letters.push_char(c.lower_ascii()) }
  }

  letters
}

// A row may stop early, since some programs leave off the empty cells at its end.
fn Header.cell(self, cells: [Text], column: Column) -> Text {
  for at in @positions[column] {
    if cells.get(at) is some(cell) and not cell.is_blank() { return cell }
  }

  ""
}

fn Header.tag(self, cells: [Text], column: Column) -> Text {
  unicode.words(unicode.nfc(@cell(cells, column))).join(" ")
}

fn Header.row(self, cells: [Text], line: Int) -> Row {
  Row {
    line,
    path: @cell(cells, :path),
    artist: @tag(cells, :artist),
    album_artist: @tag(cells, :album_artist),
    album: @tag(cells, :album),
    edition: @tag(cells, :edition),
    title: @tag(cells, :title),
    track: @tag(cells, :track),
    track_total: @tag(cells, :track_total),
    disc: @tag(cells, :disc),
    disc_total: @tag(cells, :disc_total),
    year: @tag(cells, :year),
    compilation: @tag(cells, :compilation),
  }
}
