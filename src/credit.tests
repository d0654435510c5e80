fn keys(tag: Str) -> Text { Credit.read(tag).names.map(name => name.key).join(" ") }

test "a guest isn't part of the lead, however the tag puts it" {
  lead = each("Ada", "Simon & Garfunkel", "Little Feat", "Beatles, The")
  guest = each(
    " feat. Bo",
    " Feat.Bo",
    " ft Bo",
    " featuring Bo",
    " (feat. Bo)",
    " [ft. Bo]",
    " (with Bo)",
    ", feat. Bo",
  )
  credit = Credit.read("{lead}{guest}")
  expect credit.lead.text == lead
  expect credit.names.last()?.text == "Bo"
}

test "a joint credit is kept whole and in parts" {
  expect keys("Queen & David Bowie") == "queenanddavidbowie queen davidbowie"
  expect keys("Ada; Bo feat. Cy, Di") == "adabo ada bo cy di"
  expect keys("Little Feat & Bo") == "littlefeatandbo littlefeat bo"
  expect keys("Beatles, The") == "beatles"
}

test "only the lead and its first member are in front" {
  expect Credit.read("Ada & Bo").front_names().map(name => name.text) == ["Ada & Bo", "Ada"]
  expect Credit.read("Ada feat. Bo").front_names().map(name => name.text) == ["Ada"]
}

test "placeholders aren't artists" {
  expect keys(each("", "Unknown Artist", "<unknown>")) == ""
  expect Credit.read(each("VA", "V.A.", "various", "Various Artists")).is_various()
}

test "any tag can be read" (tag: Text) { _ = Credit.read(tag) }

test "a name that only looks as if it had a guest is left whole" {
  name = each("Special F/X", "Band w/o Name", "R.E.M.", "AC/DC", "Little Feat x Bo")
  expect Credit.read(name).lead.text == name
}
