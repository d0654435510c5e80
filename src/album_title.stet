// Takes an album's title apart into its name, its edition and its disc.
import unicode
import ./credit
import ./spelling { Name }

pub type Ordinal = Int where it >= 1

// A total that's below its own number, as in "13/12", is a mistake, and counts as none.
pub fn total_for(number: Ordinal, total: Ordinal?) -> Ordinal? {
  if (total else 0) < number { none } else { total }
}

const separators = ascii_set(" -_:,.")
const disc_words: List<Text> = ["disc", "disk", "cd"]
const spelled_numbers: List<Text> = ["one", "two", "three", "four", "five", "six"]
const roman_numbers: List<Text> = ["i", "ii", "iii", "iv", "v", "vi"]
const unknown_keys: List<Text> = ["unknownalbum", "unknown", "noalbum", "nonalbumtracks"]

// Words that mark an edition. Others in brackets, such as "Live", are part of the album's name.
const edition_words: List<Text> = [
  "edition", "version", "deluxe", "remaster", "remastered", "expanded", "anniversary", "reissue",
  "bonus", "special", "limited", "collectors", "mono", "stereo", "explicit", "clean",
]

// `key` is the same for labels that mean the same, such as "2009 Remaster" and "Remastered 2009".
// The ordinary edition has an empty label.
pub data Edition { label: Text = "", key: Text = "" }

pub fn Edition.read(label: Str) -> Edition {
  words = spelling.words(label).map(word => edition_word(word) else word)
  telling = words.filter(word => word is not "edition" | "version" | "the")
  stems = telling.map(word => if word == "remastered" { "remaster" } else { word })
  Edition { label, key: Set.of(stems).keys().sorted().join(" ") }
}

fn edition_word(word: Str) -> Text? {
  if edition_words.any(known => known == word) { return word }

  // A short word is too often one letter from a real one, as "bones" is from "bonus".
  name = Name(word)
  try edition_words.first_where(known => known.size > 5 and Name(known).is_like(name))
}

// A bare "Edition" or "Version", as in "New Edition", says nothing of which one it is.
fn names_edition(text: Str) -> Bool {
  spelling.words(text).any(word => edition_word(word) is not none)
    and not Edition.read(text).key.is_empty()
}

pub data DiscMark { number: Ordinal, total: Ordinal? }

pub data AlbumTitle { name: Name, edition: Edition, disc: DiscMark? }

pub fn AlbumTitle.read(tag: Str) -> AlbumTitle {
  (without_disc, disc) = split_disc(tag)
  (without_brackets, bracketed) = split_bracketed_editions(without_disc)
  (text, trailing) = split_trailing_edition(without_brackets)
  name = Name(text)
  label = (bracketed + [trailing]).filter(part => not part.is_empty()).join(", ")
  AlbumTitle {
    name: if unknown_keys.has(name.key) { Name("") } else { name },
    edition: Edition.read(label),
    disc,
  }
}

// Removes a mark such as "CD2" or "(Disc 1: The Hits)", and returns the disc that it names.
pub fn split_disc(text: Str) -> (Text, DiscMark?) {
  (start, (length, disc)) = find_at_word(text, leading_disc) else return (text, none)
  (before, after) = (text[..start].trim_end_chars(separators), text[start + length..])
  if after.get(0) is not some(')' | ']') { return (joined(before, after), disc) }
  if before.bytes.last() is some('(' | '[') {
    return (joined(before[..before.size - 1], after[1..]), disc)
  }

  ("{before}{after}", disc)
}

// Returns the length of a disc's mark that begins the text, and that disc. What follows the number,
// up to the next bracket, is the disc's own subtitle.
fn leading_disc(lower: Str) -> (Int, DiscMark)? {
  start = try disc_word_length(lower)
  end = lower.find_in(ascii_set("()[]")) else lower.size
  (end, try read_disc_mark(lower[start..end]))
}

fn disc_word_length(lower: Str) -> Int? {
  (try disc_words.first_where(known => lower.starts_with(known))).size
}

// Tries `read` on the text in lower case, from each word on. Returns its first answer, and where
// that word starts.
fn find_at_word<T: Copy + Owned>(text: Str, read: fn(Str) -> T?) -> (Int, T)? {
  lower = text.lower_ascii()
  for at in 0..lower.size {
    if at > 0 and not is_word_break(lower[at - 1]) { continue }
    if lower.is_boundary(at) and read(lower[at..]) is some(found) { return (at, found) }
  }

  none
}

// Returns what comes before a year in brackets that ends a title, and that year.
pub fn split_year(title: Str) -> (Str, Int)? {
  ending = title.last_bytes(6)
  if ending.size != 6 or (ending[0], ending[5]) is not ('(', ')') | ('[', ']') { return none }
  year = try Int.of(try ending[1..5].parse_digits(10))
  before = title[..title.size - 6].trim_end_chars(separators)
  if AlbumTitle.read(before).name.is_empty() { none } else { (before, year) }
}

// Returns what comes before and after words such as "Bonus Disc" or "Bonus CD 2".
pub fn cut_bonus_disc(text: Str) -> (Text, Text)? {
  (start, length) = try find_at_word(text, bonus_disc_length)
  (text[..start].trim_end_chars(separators), text[start + length..].trim_start_chars(separators))
}

// Returns the length of such words, if they begin the text.
fn bonus_disc_length(lower: Str) -> Int? {
  disc = (try lower.strip_prefix("bonus")).trim_start_chars(separators)
  after_disc = disc[(try disc_word_length(disc))..]
  if after_disc.get(0) is some(next) and next.is_letter() { return none }

  rest = after_disc.trim_start()
  digit_count = rest.skip(0, ascii_set("0123456789"))
  is_numbered = digit_count <= 2 and rest.get(digit_count)?.is_letter() != true
  lower.size - rest.size + if is_numbered { digit_count } else { 0 }
}

// Removes those words from a title or a folder's name. Of the others in their brackets, or after
// them, any that don't name an edition or a disc are the disc's own subtitle.
pub fn without_bonus_disc(text: Str) -> Text? {
  (before, after) = try cut_bonus_disc(text)
  brackets = ascii_set("()[]")
  open = before.bytes.find_last_where(byte => brackets.has(byte))
  (title, leading) = if open is some(at) and before[at] is '(' | '[' {
    (before[..at], before[at + 1..])
  } else {
    (before[..], "")
  }

  close = after.find_in(brackets) else after.size
  rest = if after.get(close) is some(')' | ']') { after[close + 1..] } else { after[close..] }
  kept =
    [leading, after[..close]].filter(part => names_edition(part) or split_disc(part).1 is not none)
  joined(if kept.is_empty() { copy title } else { joined(title, "({kept.join(", ")})") }, rest)
}

fn is_word_break(byte: u8) -> Bool { separators.has(byte) or byte is '(' | '[' }

fn joined(before: Str, after: Str) -> Text { "{before.trim()} {after.trim()}".trim() }

// Reads what follows a word such as "disc".
fn read_disc_mark(text: Str) -> DiscMark? {
  counted = if text.cut('/') is (before, some(after)) and describes_sound(after) {
    before
  } else {
    text
  }

  words = spelling.words(counted.replace("/", " of "))
  first = try words.first()
  if describes_sound(text) or not (text.starts_with(" ") or first[0].is_digit()) { return none }

  number = try read_disc_number(first)
  total = if words is [_, "of", last, ..] { read_disc_number(last) } else { none }
  DiscMark { number, total: total_for(number, total) }
}

// Whether it begins with an MP3 quality such as "V0", or with a rate or a size of samples.
fn describes_sound(text: Str) -> Bool {
  start = text.trim_start_chars(separators)
  words = spelling.words(start)
  (start.starts_with("v") and start.get(1)?.is_digit() == true)
    or ["44.1", "88.2"].any(rate => start.starts_with(rate))
    or words is [_, "khz" | "kbps", ..] | ["44", "1", "khz", ..]
    or (words is ["16" | "24", "bit" | "44" | "48" | "88" | "96" | "192", ..])
}

fn read_disc_number(word: Str) -> Ordinal? {
  // Longer numbers are years or catalog numbers.
  if word.size <= 2 and word.to_int() is some(digits) { return Ordinal.of(digits) }
  Ordinal.of(try (spelled_numbers.find(word) else roman_numbers.find(word)) + 1)
}

// Removes each part in brackets that names guests or an edition, and returns the editions.
fn split_bracketed_editions(text: Str) -> (Text, List<Text>) {
  var kept = "", labels = List<Text>(), rest = text
  while rest.find_in(ascii_set("([")) is some(open) {
    length = rest[open..].find_in(ascii_set(")]")) else break
    inside = rest[open + 1..open + length]
    is_first = kept.is_empty() and open == 0
    if not is_first and credit.names_guests(inside) {
      kept.add(rest[..open].trim_end())
    } else if not is_first and names_edition(inside) {
      kept.add(rest[..open].trim_end())
      labels.push(inside.trim())
    } else {
      kept.add(rest[..=open + length])
    }

    rest = rest[open + length + 1..]
  }

  (kept + rest, labels)
}

// Removes an ending such as "Deluxe Edition" or "- 2009 Remaster". Without a dash, only a word that
// can't be part of a name will do, so that "Love Deluxe" keeps its name.
fn split_trailing_edition(text: Str) -> (Text, Text) {
  if text.cut_last_text(" - ") is (name, some(ending)) {
    last_word = copy spelling.words(ending).last_where(word => word.to_int() is none) else ""
    if edition_word(last_word) is not none and names_edition(ending) { return (name, ending) }
  }

  words = unicode.words(text)
  if words.last()?.lower_ascii() is not some("edition" | "remaster" | "remastered") {
    return (text, "")
  }

  last_of_name =
    words.find_last_where(word => edition_word(word.lower_ascii()) is none) else return (text, "")
  label = words[last_of_name + 1..].join(" ")
  if not names_edition(label) { return (text, "") }
  (words[..=last_of_name].join(" ").trim_end_chars(separators), label)
}
