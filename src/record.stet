// The hidden file in which a shelf remembers what was known of each of its tracks.
import io
import json { Json }
import ./album_title { Edition, Ordinal }
import ./credit { Credit }
import ./files
import ./spelling { Name }
import ./track { Position, Track, Written }

pub const file_name = ".albums-shelved.json"

pub data Record { tracks: List<Entry> }

pub Record is Json { is_saved = true }

// A track, with its names as text. Its path is relative to the shelf.
pub data Entry {
  path: Text,
  artist: Names,
  album_artist: Names,
  album: Text,
  edition: Text,
  title: Text,
  disc: Ordinal,
  is_disc_sure: Bool,
  number: Ordinal?,
  position: Position?,
  track_total: Ordinal?,
  disc_total: Ordinal?,
  year: Int?,
  is_compilation: Bool,
  written: Written,
} where number is none or position is none

pub data Names { leads: List<Text>, guests: List<Text> }

pub data Damaged {}

pub fn Entry.of(track: Track, path: Str) -> Entry {
  Entry {
    path,
    artist: Names.of(track.artist),
    album_artist: Names.of(track.album_artist),
    album: track.album.text,
    edition: track.edition.label,
    title: track.title.text,
    disc: track.disc,
    is_disc_sure: track.is_disc_sure,
    number: track.number,
    position: track.position,
    track_total: track.track_total,
    disc_total: track.disc_total,
    year: track.year,
    is_compilation: track.is_compilation,
    written: track.written,
  }
}

pub fn Entry.track(self) -> Track {
  path = files.remembered_path(@path)
  Track {
    path,
    home: files.folder_of(path),
    format: files.extension_of(path),
    artist: @artist.credit(),
    album_artist: @album_artist.credit(),
    album: Name(@album),
    edition: Edition.read(@edition),
    title: Name(@title),
    disc: @disc,
    is_disc_sure: @is_disc_sure,
    number: @number,
    position: @position,
    track_total: @track_total,
    disc_total: @disc_total,
    year: @year,
    is_compilation: @is_compilation,
    written: @written,
  }
}

fn Names.of(credit: Credit) -> Names {
  Names {
    leads: credit.names_without_guests().map(name => name.text),
    guests: credit.names[credit.first_guest..].map(name => name.text),
  }
}

fn Names.credit(self) -> Credit {
  names = (@leads + @guests).map(text => Name(text))
  Credit { lead: copy names.first() else Name(""), names, first_guest: @leads.size }
}

pub fn path_in(shelf: Path) -> Path { "{shelf}/{file_name}" }

// Returns none if the shelf has no record.
pub fn load(shelf: Path) -> List<Track>? {
  path = path_in(shelf)
  if not io.exists(path) { return none }
  if io.stat_no_follow(path)?.kind != :file { fail Damaged {} }

  saved = io.read(path)
  record = json.decode_saved<Record>(saved) catch _ { fail Damaged {} }
  tracks = record.tracks.map(entry => entry.track())
  if not are_plausible(tracks) { fail Damaged {} }
  tracks
}

fn are_plausible(tracks: [Track]) -> Bool {
  var editions = Map<Text, Text>()
  for track in tracks {
    if track.path.count("/") != 3
        or track.album.is_empty()
        or (track.position is some(position) and position.side is not 'A'..='Z')
        or editions.get_or_insert(track.home, track.edition.key) != track.edition.key {
      return false
    }
  }

  Set.of(tracks.map(track => track.path)).size == tracks.size
    and Set.of(tracks.map(track => (track.home, track.slot()))).size == tracks.size
}

pub fn Record.save(self, shelf: Path) {
  // It saves this very record, and touches no other file.
  claim if succeeds { io.save returned _ }
  claim before io.save(path, bytes, _) {
    identical(path, path_in(shelf)) and bytes == json.encode(self).bytes
  }

  claim never uses files except [io.save]

  io.save(path_in(shelf), json.encode(self))
}
