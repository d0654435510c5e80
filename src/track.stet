// What's known about one music file, from its tags and its name.
import ./album_title { AlbumTitle, DiscMark, Edition, Ordinal, split_year, total_for }
import ./credit { Credit }
import ./export { Row }
import ./files
import ./spelling { Name }

// Where a track is on a vinyl record, as in A1. The side is a capital letter.
pub data Position { side: u8, number: Ordinal }

pub fn Position.text(self) -> Text { "{Char(@side)}{@number}" }

fn Position.read(text: Str) -> Position? {
  letter = try text.get(0)
  if not letter.is_letter() { return none }
  Position { side: letter.upper_ascii(), number: try Ordinal.of(try text[1..].parse_digits(10)) }
}

// A place on a release, which only one file may have. A track with no number or position goes by
// its title.
pub data Slot { disc: Ordinal, place: Place }
pub type Place = numbered(Ordinal) | on_side(Position) | titled(Text)

pub data Track {
  path: Text,
  home: Text,  // The file's folder, but one for all of a set's discs, and its album's for a stray.
  format: Text,
  artist: Credit,
  album_artist: Credit,
  album: Name,
  edition: Edition,
  title: Name,
  disc: Ordinal,
  is_disc_sure: Bool,  // Rippers often call every disc of a set "1" or "1 of 1".
  number: Ordinal?,
  position: Position?,
  track_total: Ordinal?,
  disc_total: Ordinal?,
  year: Int?,
  is_compilation: Bool,
  written: Written,
} where number is none or position is none

// How a track's number, disc and album were written, for the rules that need other tracks or the
// folder.
pub data Written {
  number: Ordinal?,
  total: Ordinal?,
  is_tagged: Bool,
  disc_tag: Ordinal?,
  has_disc: Bool,  // Whether the album's title, a sure tag or a name such as "2-03" gave the disc.
  name_in_hundreds: Int?,  // It's 203 for a name such as "2-03", and 103 for "03".
  bonus: AlbumTags?,  // It's there if they have words such as "Bonus Disc".
  title_year: Int? = none,  // The year that was taken off the end of its album's title.
}

pub data AlbumTags { album: Text, edition: Text }

// What words such as "Bonus Disc" name.
pub type BonusMeaning = disc | edition

pub fn Track.is_remembered(self) -> Bool { files.is_remembered(@path) }

pub fn Track.is_numbered(self) -> Bool { @number is not none or @position is not none }

pub fn Track.slot(self) -> Slot {
  place: Place = match (@number, @position) {
    (some(number), _) => :numbered(number)
    (_, some(position)) => :on_side(position)
    else => :titled(@title.key)
  }

  Slot { disc: @disc, place }
}

pub spec fn times_in(tracks: [Track], path: Str) -> Int {
  tracks.count(track => track.path == path)
}

// Whom the tags file the album under.
pub fn Track.owner(self) -> read Credit {
  if @album_artist.lead.is_empty() { @artist } else { @album_artist }
}

// Whether the file's name shows that the names in its folder count straight on, as a playlist's do.
pub fn is_hundredth(row: Row) -> Bool { FileName.read(row).number == 100 }

pub fn Track.read(row: Row, is_in_playlist: Bool = false) -> Track {
  claim result.path == row.path

  tags = AlbumTags { album: row.album, edition: row.edition }
  album = tags.read(bonus_meaning(row))
  position = Position.read(split_count(row.track).0)
  from_name = FileName.read_with_position(row, position) else FileName.read(row)
  (tagged_number, track_total) = read_count(row.track, row.track_total)
  number = if position is none { tagged_number else from_name.number } else { none }
  disc =
    DiscReading.of(row, album.disc, from_name, tagged_number else from_name.number, is_in_playlist)
  Track {
    path: row.path,
    home: files.folder_of(row.path),
    format: files.extension_of(row.path),
    artist: Credit.read(row.artist),
    album_artist: Credit.read(row.album_artist),
    album: album.name,
    edition: album.edition,
    title: Name(if row.title.is_empty() { from_name.title } else { row.title }),
    disc: disc.number,
    is_disc_sure: disc.is_sure,
    number,
    position,
    track_total: total_for(number else 1, track_total),
    disc_total: disc.total,
    year: read_year(row.year),
    is_compilation: row.compilation.lower_ascii() is "1" | "yes" | "true",
    written: Written {
      number,
      total: track_total,
      is_tagged: tagged_number is not none,
      disc_tag: disc.tag,
      has_disc: disc.is_written,
      name_in_hundreds: from_name.number.map(own => (from_name.disc else 1) * 100 + own),
      bonus: if tags.name_bonus_disc() { tags } else { none },
    },
  }
}

// A track's disc. `is_sure` and `is_written` are a Track's `is_disc_sure` and `written.has_disc`.
type DiscReading {
  number: Ordinal,
  total: Ordinal?,
  tag: Ordinal?,
  is_sure: Bool,
  is_written: Bool,
}

// The first of these gives the disc: the album's title, a sure tag, a name such as "2-03", a tag of
// "1" or "1/1", and a name such as "203".
fn DiscReading.of(
  row: Row,
  in_title: DiscMark?,
  name: FileName,
  track: Ordinal?,
  is_in_playlist: Bool,
) -> DiscReading {
  (tag, tagged_total) = read_count(row.disc, row.disc_total)
  if in_title is some(DiscMark { number, total }) {
    // A title names its disc only in a set, so a total of 1 is wrong even on disc 1.
    set_total = total_for(max(number, 2), total else tagged_total)
    return DiscReading { number, total: set_total, tag, is_sure: true, is_written: true }
  }

  is_tag_sure = (tag else 1) > 1 or (tagged_total else 1) > 1
  named = name.disc_of(track, is_in_playlist)
  is_named_outright = name.disc is not none and named is not none
  number = (if is_named_outright and not is_tag_sure { named } else { tag }) else named else 1
  DiscReading {
    number,
    total: total_for(number, tagged_total),
    tag,
    is_sure: number > 1 or is_tag_sure,
    is_written: (is_tag_sure and tag is not none) or is_named_outright,
  }
}

// With a disc tag of 2 or more, "Bonus Disc" names that disc, unless disc 1 shows otherwise.
fn bonus_meaning(row: Row) -> BonusMeaning {
  if (read_count(row.disc, "").0 else 1) > 1 { :disc } else { :edition }
}

pub fn Track.with_bonus_as(self, meaning: BonusMeaning) -> Track {
  tags = @written.bonus else return self
  album = tags.read(meaning)
  worded = Track {
    ..self,
    album: if album.name.is_empty() { @album } else { album.name },
    edition: album.edition,
  }

  if @written.title_year is not none or worded.ends_title_with_year() {
    worded.without_title_year()
  } else {
    worded
  }
}

// Whether its album's title ends with the track's own year in brackets.
pub fn Track.ends_title_with_year(self) -> Bool {
  split_year(@album.text) is some((_, year)) and @year == year
}

pub fn Track.without_title_year(self) -> Track {
  claim result.path == @path

  (title, year) = split_year(@album.text) else return self
  album = AlbumTags { album: title, edition: @edition.label }.read(:edition)
  Track {
    ..self,
    album: album.name,
    edition: album.edition,
    written: Written { ..@written, title_year: year },
  }
}

// Returns its album's title as it's written, and also without the row's own year if that ends it.
pub fn album_titles(row: Row) -> List<Name> {
  name = read_title(row.album, bonus_meaning(row)).name
  if split_year(name.text) is some((title, year)) and read_year(row.year) == year {
    [name, AlbumTitle.read(title).name]
  } else {
    [name]
  }
}

fn AlbumTags.name_bonus_disc(self) -> Bool {
  album_title.cut_bonus_disc(@album) is not none or album_title.cut_bonus_disc(@edition) is not none
}

fn AlbumTags.read(self, meaning: BonusMeaning) -> AlbumTitle {
  var album = read_title(@album, meaning)
  labels =
    [album.edition.label, read_edition(@edition, meaning)].filter(label => not label.is_empty())
  edition = Edition.read(labels.join(", "))
  if edition.key != album.edition.key { album.edition = edition }
  album
}

fn read_title(tag: Str, meaning: BonusMeaning) -> AlbumTitle {
  if meaning == :disc and album_title.without_bonus_disc(tag) is some(rest) {
    album = AlbumTitle.read(rest)
    if not album.name.is_empty() { return album }
  }

  AlbumTitle.read(tag)
}

fn read_edition(tag: Str, meaning: BonusMeaning) -> Text {
  if meaning == :edition { return tag }
  (before, after) = album_title.cut_bonus_disc(tag) else return tag
  "{before} {after}".trim_chars(ascii_set(" ()[]"))
}

// Reads "3", "3/12" or "3 of 12", with a total that may have a tag of its own. Taggers write 0 for
// a number that they don't know.
fn read_count(tag: Str, total_tag: Str) -> (Ordinal?, Ordinal?) {
  (number, total) = split_count(tag)
  (read_ordinal(number), read_ordinal(total) else read_ordinal(total_tag))
}

fn split_count(tag: Str) -> (Text, Text) {
  slashed = tag.replace(" of ", "/")
  (number, total) = slashed.cut('/')
  (number.trim(), total else "")
}

fn read_ordinal(text: Str) -> Ordinal? { Ordinal.of(try text.trim().to_int()) }

fn read_year(date: Str) -> Int? {
  word_with_year =
    try spelling.words(date).first_where(word => word.size is 4 | 8 and word.to_int() is not none)
  year = try word_with_year.first_bytes(4).to_int()
  if year < 1000 { none } else { year }
}

// What a name such as "03 - Title.mp3" or "2-03 Title.mp3" says, for tags that leave it out.
type FileName { disc: Ordinal? = none, number: Ordinal? = none, title: Text }

// A name gives a disc only if it gives the track's number too, as "2-03" and "203" do for track 3,
// and "2-00" does for a track that has none. In a playlist, "203" is only the 203rd song.
fn FileName.disc_of(self, track: Ordinal?, is_in_playlist: Bool) -> Ordinal? {
  if @number == track { return @disc }
  if is_in_playlist { return none }
  number = try @number
  if number % 100 == (try track) { Ordinal.of(number / 100) } else { none }
}

const digits = ascii_set("0123456789")
const gaps = ascii_set(" -_.")

fn FileName.read(row: Row) -> FileName {
  stem = files.stem_of(row.path)
  (prefix, after) = stem.cut('-')
  has_disc = prefix.size <= 2 and (after else "").skip(0, digits) is 2 | 3
  disc = if has_disc { read_ordinal(prefix) } else { none }
  rest = if disc is none { stem } else { after else stem }
  length = rest.skip(0, digits)
  is_numbered = 1 <= length <= 3 and (length == rest.size or gaps.has(rest[length]))

  // In "99 Luftballons" and "50 Cent - Heat", the number belongs to the title or the artist.
  key = Name(stem).key
  is_in_tags = key == Name(row.title).key
    or (row.artist.starts_with(rest[..length]) and key.starts_with(Name(row.artist).key))
  if not is_numbered or is_in_tags { return FileName { title: stem } }

  title = rest[length..].trim_start_chars(gaps)
  FileName { disc, number: read_ordinal(rest[..length]), title }
}

// Reads a name such as "C1 Title" or "2-C1 Title", if it has the position that the tag gives.
fn FileName.read_with_position(row: Row, tagged: Position?) -> FileName? {
  position = try tagged
  stem = files.stem_of(row.path)
  (prefix, after) = stem.cut('-')
  disc = if prefix.size <= 2 { read_ordinal(prefix) } else { none }
  rest = if disc is none { stem } else { try after }
  length = rest.find_in(gaps) else rest.size
  if Position.read(rest[..length]) != position { return none }
  FileName { disc, title: rest[length..].trim_start_chars(gaps) }
}
