// Takes an artist tag apart into its lead artist and its guests.
import ./spelling { Name }

const guest_words: List<Text> = ["feat", "ft", "featuring", "f/", "w/"]

const joining_words: List<Text> = [
  "&", "+", "and", "x", "vs", "with", "duet", "meets", ",", ";", "/",
]

const joining_signs = ascii_set("&+,;/\\")
pub const various_artists = "Various Artists"
pub const various_key = "variousartists"
const various_keys: List<Text> = [various_key, "variousartist", "various", "va"]
const unknown_keys: List<Text> = ["unknownartist", "unknown"]

// Nothing in a tag says whether "A & B" is a duo or A with a guest. So `lead` keeps it whole, and
// `names` has it along with each of its parts, and then the guests.
pub data Credit { lead: Name, names: List<Name>, first_guest: Size = 0 }

pub fn Credit.read(tag: Str) -> Credit {
  (lead_text, guests) = split_guests(tag)
  var lead = Name(lead_text)
  if unknown_keys.has(lead.key) { lead = Name("") }
  if various_keys.has(lead.key) { lead = Name(various_artists) }
  if lead.is_empty() { return Credit { lead, names: [] } }

  var names: List<Name> = [lead]
  add_new(edit names, members(lead.text))
  first_guest = names.size
  add_new(edit names, members(guests))
  Credit { lead, names, first_guest }
}

fn add_new(edit names: List<Name>, more: [Name]) {
  for name in more {
    if not names.any(known => known.key == name.key) { names.push(name) }
  }
}

pub fn Credit.names_without_guests(self) -> [Name] { @names.first_items(@first_guest) }

pub fn Credit.is_various(self) -> Bool { @lead.key == various_key }

// The lead as a whole, and whoever is named first in it.
pub fn Credit.front_names(self) -> List<Name> {
  @names.first_items(2).filter(name => @lead.text.starts_with(name.text))
}

fn bare(word: Str) -> Text { word.trim_chars(ascii_set("([.:")).lower_ascii() }

// Splits at spaces, before brackets, and after a guest word that has no space, as in "ft.Bo".
fn words_of(text: Str) -> List<Text> {
  var words = List<Text>()
  for word in text.replace("(", " (").replace("[", " [").words() {
    length = if word.find_in(ascii_set(".:/")) is some(at) { at + 1 } else { word.size }
    is_run_on = length < word.size and guest_words.has(bare(word[..length]))
    if is_run_on and bare(word) is not "w/o" | "f/x" {
      words.push(word[..length])
      words.push(word[length..])
    } else {
      words.push(word)
    }
  }

  words
}

// Whether the text begins with a word such as "feat.".
pub fn names_guests(text: Str) -> Bool {
  words_of(text) is [first, _, ..] and guest_words.has(bare(first))
}

fn introduces_guests(word: Str) -> Bool {
  guest_words.has(bare(word)) or (word.get(0) is some('(' | '[') and bare(word) == "with")
}

// Returns the lead artist and the guests.
fn split_guests(tag: Str) -> (Text, Text) {
  words = words_of(tag)
  for at in 1..words.size - 1 {
    // With no dot or bracket, "Feat" may be the end of a name, as in "Little Feat & Friends".
    next = words[at + 1]
    ends_name = words[at].lower_ascii() == "feat"
      and (introduces_guests(next) or joining_words.has(bare(next)))
    if introduces_guests(words[at]) and not ends_name {
      guests = words[at + 1..].join(" ")
      return (
        words[..at].join(" ").trim_end_chars(ascii_set(" ,;-")),
        guests.trim_end_chars(ascii_set(")]")),
      )
    }
  }

  (tag, "")
}

fn members(text: Str) -> List<Name> {
  text.split_in(joining_signs)
    .flat_map(
      part => part.words()
        .list()
        .split_where(word => joining_words.has(bare(word)))
        .map(words => Name(words.join(" ")))
    )
    .filter(name => not name.is_empty() and name.key != "the")
}
