// Chooses what a release and its files are called on the shelf.
import ./common { commonest }
import ./credit { various_artists, various_key }
import ./files
import ./missing
import ./release { Release }
import ./spelling { Name }
import ./track { Track }

// File systems allow 255 bytes. The rest is for extensions, and marks that tell twins apart.
const max_name_bytes = 200

const device_names: List<Text> = ["con", "prn", "aux", "nul"]

// Makes any text into the name of one visible file or folder, which Windows and the FAT cards in
// music players accept too.
pub fn safe_name(text: Str) -> Text {
  var replaced = ""
  for c in text.replace(": ", " - ").chars {
    if c is '"' {
      replaced.push('\'')
    } else if c is '/' | '\\' | ':' | '|' {
      replaced.push('-')
    } else if c is not '*' | '?' | '<' | '>' and not c.is_unsafe_to_print() {
      replaced.push_char(c)
    }
  }

  name = replaced.trim_start_chars(ascii_set(". "))
    .first_bytes(max_name_bytes)
    .trim_end_chars(ascii_set(". "))
  if name.is_empty() or is_device(name) { "_{name}" } else { name }
}

fn is_device(name: Str) -> Bool {
  stem = name.cut('.').0.lower_ascii()
  device_names.has(stem)
    or (stem.size == 4 and stem.first_bytes(3) is "com" | "lpt" and stem[3].is_digit())
}

// What most of a release's tags say about it.
pub data Label {
  artist: Name,
  title: Name,
  edition: Text,
  year: Int?,
  format: Text,
  is_compilation: Bool,
  disc_count: Int,
  number_width: Size,
}

pub fn Label.of(release: Release) -> Label {
  tracks = release.in_order()
  artist = main_artist(tracks)
  Label {
    artist: artist else Name(various_artists),
    title: usual_name(tracks.map(track => track.album)),
    edition: usual(tracks.map(track => track.edition.label)),
    year: majority(tracks.filter_map(track => track.year)),
    format: usual(tracks.map(track => track.format)),
    is_compilation: artist is none,
    disc_count: missing.disc_count(release),
    number_width: max(2, "{tracks.filter_map(track => track.number).max() else 0}".size),
  }
}

fn usual(texts: [Text]) -> Text { commonest(texts) else panic("there's one for each track") }

// The commonest way to write the commonest name.
pub fn usual_name(names: [Name]) -> Name {
  key = usual(names.map(name => name.key))
  Name(usual(names.filter(name => name.key == key).map(name => name.text)))
}

fn majority(years: [Int]) -> Int? {
  year = try commonest(years)
  if years.count(other => other == year) * 2 > years.size { year } else { none }
}

// Returns none for a compilation.
fn main_artist(tracks: [Track]) -> Name? {
  // A remembered album stays where it was filed.
  if tracks.first_where(track => track.is_remembered()) is some(track)
      and files.shelf_path(track.path) is some(path) {
    filed = Name(path.cut('/').0)
    return if filed.key == various_key { none } else { filed }
  }

  credits = tracks.map(track => track.owner()).filter(credit => not credit.lead.is_empty())
  if credits.is_empty() { return Name("Unknown Artist") }

  // A joint credit on nearly every track is the name of a band. On fewer, it names guests.
  lead = usual_name(credits.map(credit => credit.lead))
  is_band = credits.count(credit => credit.lead.is_like(lead)) * 4 >= credits.size * 3
  artist = if is_band { lead } else { usual_name(credits.flat_map(credit => credit.names)) }
  appearances = credits.count(credit => credit.names.any(name => name.is_like(artist)))
  if appearances * 2 <= credits.size or artist.text == various_artists { none } else { artist }
}

// As in "Tides (1999) [Deluxe Edition]".
pub fn Label.folder_name(self) -> Text {
  var name = copy @title.text
  if @year is some(year) and not name.contains("({year})") { name.add(" ({year})") }
  if not @edition.is_empty() { name.add(" [{@edition}]") }
  safe_name(name)
}

// As in "03 Ebb", "A1 Ebb", "2-03 Ebb" in a set, or "03 Ada - Ebb" on a compilation. In a set, a
// track with no number is "2-00 Ebb", since "2-Ebb" would be read back as track 2.
pub fn Label.stem_for(self, track: Track) -> Text {
  var stem = copy track.title.text
  artist = track.artist.lead.text
  if @is_compilation and not artist.is_empty() { stem = with_prefix("{artist} - ", stem) }
  number = track.position?.text() else (track.number else 0).zero_pad(@number_width)
  if @disc_count > 1 {
    stem = "{track.disc}-{number} {stem}"
  } else if track.is_numbered() {
    stem = "{number} {stem}"
  }

  safe_name(stem)
}

// A title that came from a file's name may have the prefix already, or be nothing but the prefix.
fn with_prefix(prefix: Str, text: Str) -> Text {
  if text == prefix.trim() { text } else { "{prefix}{text.trim_prefix(prefix)}" }
}
