import server/scenarios { CommandResult, run_command }
import ./samples
import ./scenes { expect_preview, set_mode, with_heap }

// Returns what the preview of one album calls missing, as in "disc 2" and "disc 1 track 3".
fn called_missing(lines: [Text]) -> List<Text> {
  shown = describe(samples.plan_of(lines), Roots { heap: "/heap", shelf: none })
  found = shown.lines().filter_map(line => line.strip_prefix("  MISSING ")).flat_map(spelled_out)
  verdict = if found.is_empty() { "0 releases are" } else { "1 release is" }
  expect shown.ends_with(" in 1 release. {verdict} incomplete.\n")
  found.sorted()
}

fn spelled_out(phrase: Str) -> List<Text> {
  plain = phrase.replace("s ", " ").replace(", ", ",")
  (noun, some(runs)) = plain.cut_last(' ') else panic("expected a noun and numbers")
  var each_one = List<Text>()
  for run in runs.split(',') {
    (first, last) = run.cut('-')
    for number in number_in(first)..=number_in(last else first) {
      each_one.push(if noun == "track" { "disc 1 track {number}" } else { "{noun} {number}" })
    }
  }

  each_one
}

fn number_in(text: Str) -> Int { text.to_int() else panic("expected a number") }

// One track of a true album. Each that's in the heap is tagged with the totals, or with neither.
type Fate = lost | with_totals | without_totals
type DiscFates = List<Fate> where 1 <= it.size <= 5
type AlbumFates = List<DiscFates> where 1 <= it.size <= 3

fn line(disc: Int, number: Int, fate: Fate, disc_total: Int, track_total: Int) -> Text {
  counts = if fate == :with_totals {
    "{number}/{track_total}|disc={disc}/{disc_total}"
  } else {
    "{number}|disc={disc}"
  }

  "x/d{disc}t{number}.mp3|Ada|Tides|{counts}"
}

// Whether anything in the heap shows that the album has this position.
fn is_evident(fates: [Fate], at: Int) -> Bool {
  fates.has(:with_totals) or fates[at..].has(:without_totals)
}

// Whether what's left of the discs is just what a set that's numbered straight through would leave.
fn looks_numbered_through(discs: [DiscFates]) -> Bool {
  left = discs.find_where(fates => fates.any(fate => fate != :lost)) else return false
  right = discs.find_last_where(fates => fates.any(fate => fate != :lost)) else return false
  for at in left..right {
    (earlier, later) = (discs[at], discs[at + 1])
    last = earlier.find_last_where(fate => fate != :lost) else return false
    if later.find_where(fate => fate != :lost) != last + 1 { return false }
    if earlier.has(:with_totals) != later.has(:with_totals) { return false }
    if earlier.has(:with_totals) and earlier.size != later.size { return false }
  }

  left < right
}

test "the preview calls missing just the tracks and discs that were left out" (discs: AlbumFates) {
  var lines = List<Text>(), left_out = List<Text>()
  for disc_at, fates in discs {
    if fates.all(fate => fate == :lost) {
      is_known = discs.any(other => other.has(:with_totals))
        or discs[disc_at..].any(later => later.has(:without_totals))
      if is_known { left_out.push("disc {disc_at + 1}") }
      continue
    }

    for at, fate in fates {
      if fate != :lost {
        lines.push(line(disc_at + 1, at + 1, fate, discs.size, fates.size))
      } else if is_evident(fates, at) {
        left_out.push("disc {disc_at + 1} track {at + 1}")
      }
    }
  }

  if lines.is_empty() { return }
  called = called_missing(lines)
  if looks_numbered_through(discs) {
    expect called.all(one => left_out.has(one))
  } else {
    expect called == left_out.sorted()
  }
}

test "in a set that's numbered straight through, the preview names each track that was left out" (
  discs: AlbumFates,
) {
  if discs.any(fates => fates.all(fate => fate == :lost)) { return }

  total = discs.sum(fates => fates.size)
  var lines = List<Text>(), left_out = List<Text>(), number = 0
  for disc_at, fates in discs {
    for fate in fates {
      number += 1
      if fate == :lost {
        left_out.push("disc {disc_at + 1} track {number}")
      } else {
        lines.push(line(disc_at + 1, number, :with_totals, discs.size, total))
      }
    }
  }

  // With a gap where two discs meet, each disc is taken to begin at 1, which can only add alarms.
  has_gap_between_discs = discs[1..].any(fates => fates[0] == :lost)
    or discs[..discs.size - 1].any(fates => fates.last() == :lost)
  called = called_missing(lines)
  expect left_out.all(one => called.has(one))
  if not has_gap_between_discs { expect called == left_out.sorted() }
}

test "a mark in the title or the folder calls for just the discs that it names" {
  (mark, absent) = each(
    ("Disc 1 of 3", "2 3"),
    ("CD2of3", "1 3"),
    ("Disk 2/3", "1 3"),
    ("Disc Two of Three", "1 3"),
    ("CD 3", "1 2"),
    ("CD", ""),
    ("CD 16-44", ""),
    ("CD, 24 bit", ""),
  )
  name = "Tides {each("({mark})", "[{mark}]")}{each("", " [16-44]", " 2", " (3 of 4)")}"
  track = each("{name.replace("/", " of ")}/a.mp3|Ada|Tides|1", "a.mp3|Ada|{name}|1")
  expect called_missing([track]) == absent.words().map(disc => "disc {disc}")
}

const tags = """
  path,artist,album,title,track,year
  x/one.mp3,Ada,Tides,Ebb,1/3,1999
  three.mp3,Ada feat. Bo,tides,Flow,3/3,1999
  gone.mp3,Ada,Tides,Slack,2/3,1999
  loose.mp3,Cy,,Sketch,,
  """

test "the preview shows the shelves, what's missing and what stays" with scenarios {
  with_heap(tags, ["x/one.mp3", "three.mp3", "loose.mp3", "rip\u{1b}.log"], () => {
    expected = """
      Ada/Tides (1999)/  (album, 2 tracks)
        01 Ebb.mp3   <- x/one.mp3
        03 Flow.mp3  <- three.mp3
        MISSING track 2

      Staying where they are:
        loose.mp3: nothing says which album it's from
        rip\u{fffd}.log: it isn't music, a picture or lyrics

      In the export, but not in the heap:
        gone.mp3 (line 4)

      2 tracks in 1 release. 1 release is incomplete.
      Nothing has moved yet. Add --move to go ahead.

      """
    expect run_command("tags.csv heap shelf") == CommandResult { stdout: expected }
  })
}

test "a folder that can't be read is listed as staying" with scenarios {
  with_heap(tags, ["x/one.mp3", "closed/b.mp3"], () => {
    set_mode("heap/closed", 0)
    shown = run_command("tags.csv heap shelf")
    expect shown.exit_code == 0
    expect shown.stdout.contains(
      "Staying where they are:\n  closed: it's a link, a special file or a closed folder\n\n"
    )
  })
}

test "the preview lists the rows and files that don't match, and makes names safe" with scenarios {
  export_text = """
    SourceFile\tArtist\tAlbum\tTitle\tTrack Number\tTotal Tracks\tDate\tGenre
    heap/x/a.mp3\tAC/DC\tLive: Part 1\tWho? Me\t1\t3\t1992-10-27\tRock
    heap/x/b.mp3\tAC/DC\tLive: Part 1\t12" Mix\t2\t3\t1992-10-27\tRock
    heap/x/gone.mp3\tAC/DC\tLive: Part 1\tEncore\t3\t3\t1992-10-27\tRock
    heap/twice.mp3\tBo\tArcs\tRise\t1\t2\t2001\tPop
    heap/twice.mp3\tBo\tArcs\tFall\t2\t2\t2001\tPop
    """
  stdout = """
    AC-DC/Live - Part 1 (1992)/  (album, 2 tracks)
      01 Who Me.mp3   <- x/a.mp3
      02 12' Mix.mp3  <- x/b.mp3
      MISSING track 3

    Staying where they are:
      new.mp3: the export has no row for it
      twice.mp3: the export has different rows for it
      x/rip.cue: it isn't music, a picture or lyrics

    In the export, but not in the heap:
      heap/x/gone.mp3 (line 4)

    2 tracks in 1 release. 1 release is incomplete.
    Nothing has moved yet. Add --move to go ahead.

    """
  with_heap(export_text, ["x/a.mp3", "x/b.mp3", "twice.mp3", "new.mp3", "x/rip.cue"], () => {
    expect run_command("tags.csv heap shelf") == CommandResult { stdout }
  })
}

test "the preview shows a set with no tags, and one that's numbered straight through"
    with scenarios {
  export_text = """
    path,artist,album,title,track,disc,year
    Demos/CD1/01 Ebb.mp3,Ada,,,,,
    Demos/CD1/02 Flow.mp3,Ada,,,,,
    Demos/CD2/01 Calm.mp3,Ada,,,,,
    b/rise.mp3,Bo,Arcs,Rise,1/5,1/2,2001
    b/peak.mp3,Bo,Arcs,Peak,2/5,1/2,2001
    b/fall.mp3,Bo,Arcs,Fall,3/5,2/2,2001
    b/rest.mp3,Bo,Arcs,Rest,5/5,2/2,2001
    """
  expected = """
    Ada/Demos/  (album, 2 discs, 3 tracks)
      1-01 Ebb.mp3   <- Demos/CD1/01 Ebb.mp3
      1-02 Flow.mp3  <- Demos/CD1/02 Flow.mp3
      2-01 Calm.mp3  <- Demos/CD2/01 Calm.mp3

    Bo/Arcs (2001)/  (album, 2 discs, 4 tracks)
      1-01 Rise.mp3  <- b/rise.mp3
      1-02 Peak.mp3  <- b/peak.mp3
      2-03 Fall.mp3  <- b/fall.mp3
      2-05 Rest.mp3  <- b/rest.mp3
      MISSING disc 2 track 4

    7 tracks in 2 releases. 1 release is incomplete.
    """
  expect_preview(export_text, expected)
}
