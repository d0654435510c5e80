// The tracks of a vinyl record have positions such as A1 in place of numbers.
import server/scenarios
import ./files
import ./preview { describe }
import ./samples { plan_of, rows, targets }
import ./scenes { expect_preview }
import ./space { Roots }

test "vinyl tracks keep their sides and their order" with scenarios {
  export_text = """
    path,artist,album,title,track,disc,year
    lp/w.flac,Ada,Tides,Calm,b2/4,,1994
    lp/x.flac,Ada,Tides,Surf,A1/4,,1994
    lp/y.flac,Ada,Tides,Skit,B1/4,,1994
    lp/z.flac,Ada,Tides,Skit,A2/4,,1994
    arcs/e.flac,Bo,Arcs,Rise,A1/4,1/2,2001
    arcs/f.flac,Bo,Arcs,Peak,B1/4,1/2,2001
    arcs/g.flac,Bo,Arcs,Fall,C1/4,2/2,2001
    arcs/h.flac,Bo,Arcs,Rest,D1/4,2/2,2001
    """
  expected = """
    Ada/Tides (1994)/  (album, 4 tracks)
      A1 Surf.flac  <- lp/x.flac
      A2 Skit.flac  <- lp/z.flac
      B1 Skit.flac  <- lp/y.flac
      B2 Calm.flac  <- lp/w.flac
      B1 Skit.lrc   <- lp/y.lrc

    Bo/Arcs (2001)/  (album, 2 discs, 4 tracks)
      1-A1 Rise.flac  <- arcs/e.flac
      1-B1 Peak.flac  <- arcs/f.flac
      2-C1 Fall.flac  <- arcs/g.flac
      2-D1 Rest.flac  <- arcs/h.flac

    8 tracks in 2 releases. 0 releases are incomplete.
    """
  expect_preview(export_text, expected, ["lp/y.lrc"])
}

test "the preview names the gaps on each side, and counts what else is missing" with scenarios {
  export_text = """
    path,artist,album,title,track,year
    lp/x.flac,Ada,Tides,Surf,A1/6,1994
    lp/y.flac,Ada,Tides,Ebb,A3/6,1994
    lp/z.flac,Ada,Tides,Calm,B2/6,1994
    old/x.mp3,Ada,Tides,Surf (edit),A1/6,1994
    """
  expected = """
    Ada/Tides (1994)/  (album, 3 tracks)
      A1 Surf.flac  <- lp/x.flac
      A3 Ebb.flac   <- lp/y.flac
      B2 Calm.flac  <- lp/z.flac
      MISSING tracks A2, B1
      MISSING tracks of unknown position: 1

    Ada/Tides (1994) [MP3]/  (album, 1 track)
      A1 Surf (edit).mp3  <- old/x.mp3
      MISSING tracks of unknown position: 5

    4 tracks in 2 releases. 2 releases are incomplete.
    """
  expect_preview(export_text, expected)
}

test "a record is listed by side and number, and a compilation's names have the artist" {
  lines: List<Text> = [
    "x/b1.mp3|Cy|Tides|B1",
    "x/a10 Ebb.mp3|Bo|Tides|a10",
    "x/c.mp3|Ada|Tides|A9|title=Surf",
  ]
  expect samples.shelved(lines).reversed() == targets(plan_of(lines))
  expect targets(plan_of(lines)).map(path => copy files.stem_of(path))
    == ["A9 Ada - Surf", "A10 Bo - Ebb", "B1 Cy -"]
}

test "lyrics may name a track by its position and title" {
  plan = plan_of(rows("x/t#.mp3|Ada|Tides|A#|title=Skit", [1, 2]), ["x/a2 - Skit.lrc"])
  expect plan.albums[0].extras.map(file => file.to) == ["Ada/Tides/A2 Skit.lrc"]
}

// For each side of a record, whether each of its tracks is in the heap.
type Side = List<Bool> where 1 <= it.size <= 4
type Record = List<Side> where 1 <= it.size <= 2
type Records = List<Record> where 1 <= it.size <= 2
type Total = absent | of_record | of_set

test "records keep their order whatever their titles, and lack just what was left out" (
  records: Records,
  total: Total,
  is_lower_case: Bool,
  has_titles: Bool,
) {
  if records.any(sides => sides.all(side => not side.has(true))) { return }

  set_size = records.sum(sides => sides.sum(side => side.size))
  in_heap = records.sum(sides => sides.sum(side => side.count(is_there => is_there)))
  var lines = List<Text>(), names = List<Text>(), lacks = List<Text>()
  for record_at, sides in records {
    size = if total == :of_set { set_size } else { sides.sum(side => side.size) }
    (prefix, disc) = if records.size > 1 {
      ("{record_at + 1}-", "disc {record_at + 1} ")
    } else {
      ("", "")
    }

    var gaps = List<Text>(), known = 0
    for side_at, side in sides {
      for at, is_there in side {
        position = "{["A", "B", "C", "D"][record_at * 2 + side_at]}{at + 1}"
        if side[at..].has(true) { known += 1 } else { continue }
        if not is_there {
          gaps.push(position)
          continue
        }

        tag = if is_lower_case { position.lower_ascii() } else { position }
        count = if total == :absent { "" } else { "/{size}" }
        title = if has_titles { "|title=Skit" } else { "" }
        lines.push("x/CD{record_at + 1}/{tag} Skit.mp3|Ada|Tides|{tag}{count}{title}")
        names.push("Ada/Tides/{prefix}{position} Skit.mp3")
      }
    }

    noun = if gaps.size == 1 { "track" } else { "tracks" }
    if not gaps.is_empty() { lacks.push("{disc}{noun} {gaps.join(", ")}") }
    if total != :absent and size > known and size != in_heap {
      lacks.push("{disc}tracks of unknown position: {size - known}")
    }
  }

  expect samples.shelved(lines) == names
  made = samples.plan_of(lines.reversed())
  expect made.placements().map(file => file.to) == names
  shown = describe(made, Roots { heap: "/heap", shelf: none })
  expect shown.lines().filter_map(line => copy line.strip_prefix("  MISSING ")) == lacks
  expect not shown.contains("with no number")
}
