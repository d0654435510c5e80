// Takes an artist tag apart into its lead artist and its guests.
import ./spelling { Name }

const guest_words: List<Text> = ["feat", "ft", "featuring", "f/", "w/"]
const joining_words: List<Text> = ["&", "+", "and", "x", "vs", "with", "meets", ",", ";", "/"]
pub const various_artists = "Various Artists"
pub const various_key = "variousartists"
const various_keys: List<Text> = [various_key, "variousartist", "various", "va"]
const unknown_keys: List<Text> = ["unknownartist", "unknown"]

// Nothing in a tag says whether "A & B" is a duo or A with a guest. So `lead` keeps it whole, and
// `names` has it along with each of its parts, and then the guests.
pub data Credit { lead: Name, names: List<Name>, first_guest: Size = 0 }

pub fn Credit.read(tag: Str) -> Credit {
  (lead_text, guests) = split_guests(tag)
  var lead = Name(lead_text)
  if unknown_keys.has(lead.key) { lead = Name("") }
  if various_keys.has(lead.key) { lead = Name(various_artists) }
  if lead.is_empty() { return Credit { lead, names: [] } }

  var names: List<Name> = [lead]
  add_new(edit names, members(lead.text))
  first_guest = names.size
  add_new(edit names, members(guests))
  Credit { lead, names, first_guest }
}

fn add_new(edit names: List<Name>, more: [Name]) {
  for name in more {
    if not names.any(known => known.key == name.key) { names.push(name) }
  }
}

pub fn Credit.names_without_guests(self) -> [Name] { @names.first_items(@first_guest) }

pub fn Credit.is_various(self) -> Bool { @lead.key == various_key }

// The lead as a whole, and whoever is named first in it.
pub fn Credit.front_names(self) -> List<Name> {
  @names.first_items(2).filter(name => @lead.text.starts_with(name.text))
}

fn bare(word: Str) -> Text { word.trim_chars(ascii_set("([.")).lower_ascii() }

fn introduces_guests(word: Str) -> Bool {
  guest_words.has(bare(word)) or (word.get(0) is some('(' | '[') and bare(word) == "with")
}

// Returns the lead artist and the guests.
fn split_guests(tag: Str) -> (Text, Text) {
  spaced = tag.replace("(", " (").replace("feat.", "feat. ").replace("Feat.", "Feat. ")
  words = spaced.words().list()
  for at in 1..words.size - 1 {
    // The word may be the end of a name, as in "Little Feat & Friends".
    next = words[at + 1]
    ends_name = introduces_guests(next) or joining_words.has(bare(next))
    if introduces_guests(words[at]) and not ends_name {
      guests = words[at + 1..].join(" ")
      return (
        words[..at].join(" ").trim_end_chars(ascii_set(" ,;-")),
        guests.trim_end_chars(ascii_set(")]")),
      )
    }
  }

  (tag, "")
}

fn members(text: Str) -> List<Name> {
  spaced = text.replace(",", " , ").replace(";", " ; ").replace("/", " / ")
  words = spaced.words().list()
  words
    .split_where(word => joining_words.has(bare(word)))
    .map(part => Name(part.join(" ")))
    .filter(name => not name.is_empty() and name.key != "the")
}
