// With --complete, a release that misses something waits in the heap.
import server/scenarios { CommandResult, main_host, power_loss, read_file, run_command }
import ./main { on_machine }
import ./scenes {
  Pick, add_batch, as_promised, contents, expect_batch, expect_missing, move_command, remembered,
  shelve, tree, with_heap,
}

const preview_complete = "tags.csv heap shelf --complete"
const move_complete = "tags.csv heap shelf --complete --move"

test "with --complete, albums wait in the heap until they're whole" with scenarios {
  on_machine(() => {
    first: List<Text> = [
      "a/rise.mp3,Ada,Arcs,Rise,1/3,2001",
      "a/fall.mp3,Ada,Arcs,Fall,3/3,2001",
      "t/surf.mp3,Bo,Tides,Surf,1/2,1999",
      "t/ebb.mp3,Bo,Tides,Ebb,2/2,1999",
      "m/one.mp3,Cy,Night Ferry,One,1/3,2004",
    ]
    add_batch(first, ["a/rise.lrc", "a/cover.jpg", "t/ebb.lrc", "t/cover.jpg", "t/rip.cue"])
    shown = """
      Ada/Arcs (2001)/  (album, 2 tracks, waiting)
        MISSING track 2

      Bo/Tides (1999)/  (album, 2 tracks)
        01 Surf.mp3  <- t/surf.mp3
        02 Ebb.mp3   <- t/ebb.mp3
        02 Ebb.lrc   <- t/ebb.lrc
        cover.jpg    <- t/cover.jpg

      Cy/Night Ferry (2004)/  (album, 1 track, waiting)
        MISSING tracks 2-3

      Staying where they are:
        t/rip.cue: it isn't music, a picture or lyrics

      5 tracks in 3 releases. 2 releases are incomplete.
      Waiting: 3 tracks in 2 releases.
      """
    expect run_command(preview_complete)
      == CommandResult { stdout: "{shown}\nNothing has moved yet. Add --move to go ahead.\n" }
    expect run_command(move_complete) == CommandResult { stdout: "{shown}\nShelved 4 files.\n" }
    expect_missing("2 tracks in 1 release. 0 releases are incomplete.\n")

    second: List<Text> = [
      "a/rise.mp3,Ada,Arcs,Rise,1/3,2001",
      "a/fall.mp3,Ada,Arcs,Fall,3/3,2001",
      "m/one.mp3,Cy,Night Ferry,One,1/3,2004",
      "a/peak.mp3,Ada,Arcs,Peak,2/3,2001",
      "m/two.mp3,Di,Night Ferry,Two,2/3,2004",
      "m/three.mp3,Ed,Night Ferry,Three,3/3,2004",
      "d/dawn.mp3,Bo,Tides (Disc 2),Dawn,1/2,1999",
    ]
    add_batch(second)
    stdout = """
      Ada/Arcs (2001)/  (album, 3 tracks)
        01 Rise.mp3  <- a/rise.mp3
        02 Peak.mp3  <- a/peak.mp3
        03 Fall.mp3  <- a/fall.mp3
        01 Rise.lrc  <- a/rise.lrc
        cover.jpg    <- a/cover.jpg

      Bo/Tides (1999)/  (album, 2 discs, 3 tracks, 1 new)
        1-01 Surf.mp3  (was 01 Surf.mp3)
        1-02 Ebb.mp3   (was 02 Ebb.mp3)
        2-01 Dawn.mp3  <- d/dawn.mp3
        1-02 Ebb.lrc   (was 02 Ebb.lrc)
        MISSING disc 2 track 2

      Various Artists/Night Ferry (2004)/  (compilation, 3 tracks)
        01 Cy - One.mp3    <- m/one.mp3
        02 Di - Two.mp3    <- m/two.mp3
        03 Ed - Three.mp3  <- m/three.mp3

      Staying where they are:
        t/rip.cue: it isn't music, a picture or lyrics

      7 tracks in 3 releases. 1 release is incomplete.
      Shelved 12 files.

      """
    expect run_command(move_complete) == CommandResult { stdout }
  })
}

test "a missing disc or position makes a release wait, and then there may be nothing to move"
    with scenarios {
  on_machine(() => {
    export_text = """
      path,artist,album,title,track,disc,year
      s/ink.mp3,Cy,Sketches,Ink,1/2,1/2,2010
      s/chalk.mp3,Cy,Sketches,Chalk,2/2,1/2,2010
      v/east.flac,Di,Compass,East,A1,,1972
      v/west.flac,Di,Compass,West,A3,,1972
      v/north.flac,Di,Compass,North,B1,,1972
      """
    stdout = """
      Cy/Sketches (2010)/  (album, 2 discs, 2 tracks, waiting)
        MISSING disc 2

      Di/Compass (1972)/  (album, 3 tracks, waiting)
        MISSING track A2

      5 tracks in 2 releases. 2 releases are incomplete.
      Waiting: 5 tracks in 2 releases.
      There's nothing to move.

      """
    expect_batch("heap", " --complete", export_text, ["v/front.jpg"], stdout)
  })
}

test "a spare copy of a track waits, while its album goes ahead" with scenarios {
  on_machine(() => {
    export_text = """
      path,artist,album,title,track,year
      t/surf.mp3,Bo,Tides,Surf,1,1999
      t/ebb.mp3,Bo,Tides,Ebb,2,1999
      t/flow.mp3,Bo,Tides,Flow,3,1999
      spare/ebb.mp3,Bo,Tides,Ebb,2,1999
      """
    stdout = """
      Bo/Tides (1999)/  (album, 3 tracks)
        01 Surf.mp3  <- t/surf.mp3
        02 Ebb.mp3   <- t/ebb.mp3
        03 Flow.mp3  <- t/flow.mp3

      Bo/Tides (1999) [2]/  (album, 1 track, waiting)
        MISSING track 1

      4 tracks in 2 releases. 1 release is incomplete.
      Waiting: 1 track in 1 release.
      Shelved 3 files.

      """
    expect_batch("heap", " --complete --move", export_text, [], stdout)
  })
}

test "a waiting release keeps its folder's name, and what it shares is only copied" with scenarios {
  on_machine(() => {
    add_batch(
      ["x/a.flac,Ada,Tides,Ebb,1", "x/a.mp3,Ada,Tides,Ebb,1/3", "x/c.mp3,Ada,Tides,Flow,3/3"],
      ["x/a.lrc", "x/cover.jpg"],
    )
    stdout = """
      Ada/Tides/  (album, 2 tracks, waiting)
        MISSING track 2

      Ada/Tides [FLAC]/  (album, 1 track)
        01 Ebb.flac  <- x/a.flac
        01 Ebb.lrc   <- x/a.lrc (copied)
        cover.jpg    <- x/cover.jpg (copied)

      3 tracks in 2 releases. 1 release is incomplete.
      Waiting: 2 tracks in 1 release.
      Shelved 3 files.

      """
    expect run_command(move_complete) == CommandResult { stdout }

    add_batch([
      "x/a.mp3,Ada,Tides,Ebb,1/3", "x/b.mp3,Ada,Tides,Calm,2/3", "x/c.mp3,Ada,Tides,Flow,3/3",
    ])
    expect run_command(move_complete).exit_code == 0
    expect tree() == [
      "shelf/Ada/Tides [FLAC]/01 Ebb.flac = x/a.flac",
      "shelf/Ada/Tides [FLAC]/01 Ebb.lrc = x/a.lrc",
      "shelf/Ada/Tides [FLAC]/cover.jpg = x/cover.jpg",
      "shelf/Ada/Tides/01 Ebb.lrc = x/a.lrc",
      "shelf/Ada/Tides/01 Ebb.mp3 = x/a.mp3",
      "shelf/Ada/Tides/02 Calm.mp3 = x/b.mp3",
      "shelf/Ada/Tides/03 Flow.mp3 = x/c.mp3",
      "shelf/Ada/Tides/cover.jpg = x/cover.jpg",
    ]
  })
}

test "an album that's sorted afresh may wait, and is remembered just as it was" with scenarios {
  on_machine(() => {
    _ = shelve(["a.mp3,Ada,Tides,Ebb,1/3"], shelf: "heap")
    add_batch([
      "Ada/Tides/01 Ebb.mp3,Ada,Tides,{each("Ebb", "Retagged")},1/3",
      "b.mp3,Ada,Tides,Flow,2/3",
      "c.mp3,Ada,Tides,Skit,",
      "Bo/Arcs/01 Rise.mp3,Bo,Arcs,Rise,1/2",
    ])
    before = contents()
    stdout = """
      Ada/Tides/  (album, 3 tracks, 1 with no number, waiting)
        MISSING track 3

      Bo/Arcs/  (album, 1 track, waiting)
        MISSING track 2

      4 tracks in 2 releases. 2 releases are incomplete.
      Waiting: 4 tracks in 2 releases.
      Shelved 0 files.

      """
    expect run_command("tags.csv heap heap --complete --move") == CommandResult { stdout }
    expect contents() == before
  })
}

test "a move is finished as it was begun, with or without --complete" with scenarios {
  on_machine(() => {
    add_batch(["a.mp3,Ada,Tides,Ebb,1/2", "b.mp3,Bo,Arcs,Rise,1/1"])
    (begun, finished) = each((move_complete, move_command), (move_command, move_complete))
    main_host().edit_disk(disk => {
      disk.denied = ["shelf/Ada/Tides/01 Ebb.mp3", "shelf/Bo/Arcs/01 Rise.mp3"]
    })

    expect run_command(begun).exit_code == 1
    main_host().edit_disk(disk => disk.denied.clear())
    expect run_command(finished).exit_code == 0
    if begun == move_complete {
      expect tree() == ["heap/a.mp3 = a.mp3", "shelf/Bo/Arcs/01 Rise.mp3 = b.mp3"]
      expect remembered() == ["Bo/Arcs/01 Rise.mp3"]
    } else {
      expect tree() == ["shelf/Ada/Tides/01 Ebb.mp3 = a.mp3", "shelf/Bo/Arcs/01 Rise.mp3 = b.mp3"]
      expect remembered() == ["Ada/Tides/01 Ebb.mp3", "Bo/Arcs/01 Rise.mp3"]
    }
  })
}

test "an interrupted move with --complete leaves the waiting release all its files" with scenarios {
  set_time_limit(300s)
  on_machine(() => {
    add_batch(["x/a.flac,Ada,Tides,Ebb,1", "x/a.mp3,Ada,Tides (Mono),Ebb,1/2"], ["x/a.lrc"])
    simulate(() => { _ = run_command(move_complete) })

    expect run_command(move_complete).exit_code == 0
    power_loss()
    expect tree() == [
      "heap/x/a.lrc = x/a.lrc",
      "heap/x/a.mp3 = x/a.mp3",
      "shelf/Ada/Tides/01 Ebb.flac = x/a.flac",
      "shelf/Ada/Tides/01 Ebb.lrc = x/a.lrc",
    ]
    expect remembered() == ["Ada/Tides/01 Ebb.flac"]
  })
}

fn would_wait(section: Str) -> Bool {
  section.contains("\n  MISSING ") and not section.contains(" new)\n")
}

// Works out the preview with --complete from the words of the one without it.
fn with_waiting(shown: Str) -> Text {
  sections = shown.split_text("\n\n").list()
  waiting = sections.filter(section => would_wait(section))
  if waiting.is_empty() { return shown }

  held = waiting.flat_map(section => section.lines().filter_map(line => line.cut_text("  <- ").1))
  going = sections[..sections.size - 1]
    .map(section => {
      lines = section.lines()
      if would_wait(section) {
        gaps = lines.filter(line => line.starts_with("  MISSING "))
        return "{lines[0].trim_suffix(")")}, waiting)\n{gaps.join("\n")}"
      }

      lines
        .map(line => {
          is_shared = line.cut_text("  <- ").1 is some(from) and held.has(from)
          if is_shared { "{line} (copied)" } else { copy line }
        })
        .join("\n")
    })
    .join("\n\n")

  summary = sections[sections.size - 1].lines()[0]
  tracks = held.count(from => from.ends_with(".mp3")).with_noun("track", "tracks")
  releases = waiting.size.with_noun("release", "releases")
  advice = if going.contains("  <- ") {
    "Nothing has moved yet. Add --move to go ahead."
  } else {
    "There's nothing to move."
  }

  "{going}\n\n{summary}\nWaiting: {tracks} in {releases}.\n{advice}\n"
}

// With no total, an album is whole as soon as it has no gap.
data Trickle { batch: Pick, folder: Pick, album: Pick, number: Pick, has_total: Bool }
type Trickles = List<Trickle> where it.size <= 8

fn Trickle.row(self, path: Str) -> Text {
  album = ["Tides", "Tides (Mono)", "Arcs"][@album]
  "{path},Ada,{album},Song,{max(@number, 1)}{if @has_total { "/2" } else { "" }},1999"
}

test "whatever the batches, --complete only holds back the new releases with gaps" (
  drawn: Trickles,
  shelf_at: Pick,
) with scenarios {
  set_time_limit(120s)
  shelf = ["shelf", "heap", "heap/in"][shelf_at]
  with_heap("", ["rip.log"], () => {
    for batch in 0..3 {
      var rows = List<Text>(), others = List<Text>()
      for at, file in drawn {
        folder = ["", "x/", "y/"][file.folder]
        path = "{folder}f{at}.mp3"
        if file.batch == batch { others.append(["{folder}f{at}.lrc", "{folder}cover.jpg"]) }
        if file.batch == batch or read_file("heap/{path}") is not none { rows.push(file.row(path)) }
      }

      add_batch(rows, others)
      before = contents()
      shown = run_command("tags.csv heap {shelf} --complete").stdout
      expect shown == with_waiting(run_command("tags.csv heap {shelf}").stdout)
      expect run_command("tags.csv heap {shelf} --complete --move").exit_code == 0
      expect contents() == as_promised(shown, shelf, before)

      // The record has just the tracks that have left the heap.
      expect remembered(shelf).map(path => "{shelf}/{path}")
        == contents().keys().filter(path => path.ends_with(" Song.mp3")).sorted()
    }
  })
}
