import ./samples

// Returns what the preview of one album calls missing, as in "disc 2" and "disc 1 track 3".
fn called_missing(lines: [Text]) -> List<Text> {
  shown = describe(samples.plan_of(lines), Roots { heap: "/heap", shelf: none })
  found = shown.lines().filter_map(line => line.strip_prefix("  MISSING ")).flat_map(spelled_out)
  verdict = if found.is_empty() { "0 releases are" } else { "1 release is" }
  expect shown.ends_with(" in 1 release. {verdict} incomplete.\n")
  found.sorted()
}

fn spelled_out(phrase: Str) -> List<Text> {
  plain = phrase.replace("s ", " ").replace(", ", ",")
  (noun, some(runs)) = plain.cut_last(' ') else panic("expected a noun and numbers")
  var each_one = List<Text>()
  for run in runs.split(',') {
    (first, last) = run.cut('-')
    for number in number_in(first)..=number_in(last else first) {
      each_one.push(if noun == "track" { "disc 1 track {number}" } else { "{noun} {number}" })
    }
  }

  each_one
}

fn number_in(text: Str) -> Int { text.to_int() else panic("expected a number") }

// One track of a true album. Each that's in the heap is tagged with the totals, or with neither.
type Fate = lost | with_totals | without_totals
type DiscFates = List<Fate> where 1 <= it.size <= 5
type AlbumFates = List<DiscFates> where 1 <= it.size <= 3

fn line(disc: Int, number: Int, fate: Fate, disc_total: Int, track_total: Int) -> Text {
  counts = if fate == :with_totals {
    "{number}/{track_total}|disc={disc}/{disc_total}"
  } else {
    "{number}|disc={disc}"
  }

  "x/d{disc}t{number}.mp3|Ada|Tides|{counts}"
}

// Whether anything in the heap shows that the album has this position.
fn is_evident(fates: [Fate], at: Int) -> Bool {
  fates.has(:with_totals) or fates[at..].has(:without_totals)
}

// Whether what's left of the discs is just what a set that's numbered straight through would leave.
fn looks_numbered_through(discs: [DiscFates]) -> Bool {
  left = discs.find_where(fates => fates.any(fate => fate != :lost)) else return false
  right = discs.find_last_where(fates => fates.any(fate => fate != :lost)) else return false
  for at in left..right {
    (earlier, later) = (discs[at], discs[at + 1])
    last = earlier.find_last_where(fate => fate != :lost) else return false
    if later.find_where(fate => fate != :lost) != last + 1 { return false }
    if earlier.has(:with_totals) != later.has(:with_totals) { return false }
    if earlier.has(:with_totals) and earlier.size != later.size { return false }
  }

  left < right
}

test "the preview calls missing just the tracks and discs that were left out" (discs: AlbumFates) {
  var lines = List<Text>(), left_out = List<Text>()
  for disc_at, fates in discs {
    if fates.all(fate => fate == :lost) {
      is_known = discs.any(other => other.has(:with_totals))
        or discs[disc_at..].any(later => later.has(:without_totals))
      if is_known { left_out.push("disc {disc_at + 1}") }
      continue
    }

    for at, fate in fates {
      if fate != :lost {
        lines.push(line(disc_at + 1, at + 1, fate, discs.size, fates.size))
      } else if is_evident(fates, at) {
        left_out.push("disc {disc_at + 1} track {at + 1}")
      }
    }
  }

  if lines.is_empty() { return }
  called = called_missing(lines)
  if looks_numbered_through(discs) {
    expect called.all(one => left_out.has(one))
  } else {
    expect called == left_out.sorted()
  }
}

test "in a set that's numbered straight through, the preview names each track that was left out" (
  discs: AlbumFates,
) {
  if discs.any(fates => fates.all(fate => fate == :lost)) { return }

  total = discs.sum(fates => fates.size)
  var lines = List<Text>(), left_out = List<Text>(), number = 0
  for disc_at, fates in discs {
    for fate in fates {
      number += 1
      if fate == :lost {
        left_out.push("disc {disc_at + 1} track {number}")
      } else {
        lines.push(line(disc_at + 1, number, :with_totals, discs.size, total))
      }
    }
  }

  // With a gap where two discs meet, each disc is taken to begin at 1, which can only add alarms.
  has_gap_between_discs = discs[1..].any(fates => fates[0] == :lost)
    or discs[..discs.size - 1].any(fates => fates.last() == :lost)
  called = called_missing(lines)
  expect left_out.all(one => called.has(one))
  if not has_gap_between_discs { expect called == left_out.sorted() }
}

test "a mark in the title or the folder calls for just the discs that it names" {
  (mark, absent) = each(
    ("Disc 1 of 3", "2 3"),
    ("CD2of3", "1 3"),
    ("Disk 2/3", "1 3"),
    ("Disc Two of Three", "1 3"),
    ("CD 3", "1 2"),
    ("CD", ""),
    ("CD 16-44", ""),
    ("CD, 24 bit", ""),
  )
  name = "Tides {each("({mark})", "[{mark}]")}{each("", " [16-44]", " 2", " (3 of 4)")}"
  track = each("{name.replace("/", " of ")}/a.mp3|Ada|Tides|1", "a.mp3|Ada|{name}|1")
  expect called_missing([track]) == absent.words().map(disc => "disc {disc}")
}

// For each side of a record, whether each of its tracks is in the heap.
type Side = List<Bool> where 1 <= it.size <= 4
type Record = List<Side> where 1 <= it.size <= 2
type Records = List<Record> where 1 <= it.size <= 2
type Total = absent | of_record | of_set

test "records keep their order whatever their titles, and lack just what was left out" (
  records: Records,
  total: Total,
  is_lower_case: Bool,
  has_titles: Bool,
) {
  if records.any(sides => sides.all(side => not side.has(true))) { return }

  set_size = records.sum(sides => sides.sum(side => side.size))
  in_heap = records.sum(sides => sides.sum(side => side.count(is_there => is_there)))
  var lines = List<Text>(), names = List<Text>(), lacks = List<Text>()
  for record_at, sides in records {
    size = if total == :of_set { set_size } else { sides.sum(side => side.size) }
    (prefix, disc) = if records.size > 1 {
      ("{record_at + 1}-", "disc {record_at + 1} ")
    } else {
      ("", "")
    }

    var gaps = List<Text>(), known = 0
    for side_at, side in sides {
      for at, is_there in side {
        position = "{["A", "B", "C", "D"][record_at * 2 + side_at]}{at + 1}"
        if side[at..].has(true) { known += 1 } else { continue }
        if not is_there {
          gaps.push(position)
          continue
        }

        tag = if is_lower_case { position.lower_ascii() } else { position }
        count = if total == :absent { "" } else { "/{size}" }
        title = if has_titles { "|title=Skit" } else { "" }
        lines.push("x/CD{record_at + 1}/{tag} Skit.mp3|Ada|Tides|{tag}{count}{title}")
        names.push("Ada/Tides/{prefix}{position} Skit.mp3")
      }
    }

    noun = if gaps.size == 1 { "track" } else { "tracks" }
    if not gaps.is_empty() { lacks.push("{disc}{noun} {gaps.join(", ")}") }
    if total != :absent and size > known and size != in_heap {
      lacks.push("{disc}tracks of unknown position: {size - known}")
    }
  }

  expect samples.shelved(lines) == names
  made = samples.plan_of(lines.reversed())
  expect made.placements().map(file => file.to) == names
  shown = describe(made, Roots { heap: "/heap", shelf: none })
  expect shown.lines().filter_map(line => copy line.strip_prefix("  MISSING ")) == lacks
  expect not shown.contains("with no number")
}
