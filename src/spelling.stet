// Tells when two spellings of a title or an artist stand for the same name.
import text_search
import unicode

// Shorter names that differ by a letter, such as Blue and Blur, are usually different names.
const letters_for_one_typo = 5
const letters_for_two_typos = 12

// In scripts past Cyrillic, one character may be a whole word.
const last_alphabetic_char = '\u{52f}'

const number_words: Set<Text> = Set.of(
  "one two three four five six seven eight nine ten first second third".words().map(w => copy w)
)

// `key` is the same for spellings that differ only in case, accents, punctuation or a "The".
// `numbers` has the words that tell the parts of a series apart, which are never taken for typos.
pub type Name { pub readonly text: Text, pub readonly key: Text, numbers: Text }

pub fn Name.new(text: Str) -> Name {
  found = significant_words(text)
  if found.is_empty() { return Name { text, key: text, numbers: text } }  // As in "÷" or "!!!".
  Name { text, key: found.join(""), numbers: found.filter(word => is_number(word)).join(" ") }
}

pub fn Name.is_empty(self) -> Bool { @key.is_empty() }

// Returns the words in lower case and without accents. A run of digits is a word of its own.
pub fn words(text: Str) -> List<Text> {
  var spaced = "", was_digit = false
  for c in text_search.fold(text).chars {
    if c is '\'' | '’' | '`' | '´' { continue }
    if c.is_digit() != was_digit { spaced.push(' ') }
    was_digit = c.is_digit()
    spaced.push_char(if unicode.is_punctuation_or_symbol(c) { ' ' } else { c })
  }

  unicode.words(spaced).map(word => copy word)
}

table usual_form(word: Str) -> Str? {
  "n"      => "and"
  "volume" => "vol"
  "pt"     => "part"
  else     => none
}

fn significant_words(text: Str) -> List<Text> {
  var found = words(text.replace(" & ", " and ").replace(" + ", " and "))
  if found.size > 1 and found[0] == "the" {
    _ = found.remove(0)
  } else if found.size > 1 and text.lower_ascii().ends_with(", the") {
    _ = found.pop()
  }

  found.map(word => copy usual_form(word) else word)
}

fn is_number(word: Str) -> Bool {
  word.size == 1 or number_words.has(word) or word.bytes.all(b => b is '0'..='9' | 'i' | 'v' | 'x')
}

// Whether the names are the same but for a typo, or two in a long name.
pub fn Name.is_like(self, other: Name) -> Bool {
  if @key == other.key { return true }
  if @numbers != other.numbers or @key.first_chars(1) != other.key.first_chars(1) { return false }

  letters = min(@key.char_count(), other.key.char_count())
  if letters < letters_for_one_typo { return false }
  are_within(@key, other.key, if letters < letters_for_two_typos { 1 } else { 2 })
}

// Whether at most `typos` letters have to be added, dropped, changed or swapped to make a into b.
fn are_within(a: Str, b: Str, typos: Size) -> Bool {
  if a == b { return true }
  if typos == 0 { return false }

  shared = a.common_prefix(b).size
  (rest_a, rest_b) = (a[shared..], b[shared..])
  var after_a = rest_a, after_b = rest_b
  (first_a, first_b) = (after_a.next_char(), after_b.next_char())
  if [first_a, first_b].any(c => c is some(letter) and letter > last_alphabetic_char) {
    return false
  }

  are_within(after_a, after_b, typos - 1)
    or are_within(after_a, rest_b, typos - 1)
    or are_within(rest_a, after_b, typos - 1)
    or (after_a.next_char() == first_b
      and after_b.next_char() == first_a
      and are_within(after_a, after_b, typos - 1))
}

// Returns the name to use for each key: the commonest of the names that it's like. A typo of a typo
// isn't followed, so a chain of small changes can't link two different names.
pub fn corrections(names: [Name]) -> Map<Text, Name> {
  uses = names.group_by(name => name.key).values().sorted_by(same => (-same.size, same[0].key[..]))
  var corrected = Map<Text, Name>(), accepted = Map<(Text, Text), List<Name>>()
  for same in uses {
    name = same[0]
    edit candidates = accepted.get_or_insert((name.key.first_chars(1), name.numbers), [])
    if candidates.first_where(candidate => candidate.is_like(name)) is some(usual) {
      corrected[name.key] = usual
    } else {
      corrected[name.key] = name
      candidates.push(name)
    }
  }

  corrected
}
