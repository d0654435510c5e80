// Later batches join the albums that the shelf remembers.
import server/scenarios { CommandResult, run_command, write_file }
import ./main { on_machine }
import ./scenes {
  Pick, add_batch, as_promised, contents, delete_file, expect_batch, expect_missing, expect_refusal,
  remembered, shelve, tree, with_heap,
}

test "later batches complete the albums on the shelf" with scenarios {
  on_machine(() => {
    first = """
      path,artist,album,title,track,year
      t/surf.mp3,Ada,Tides,Surf,1/5,1999
      t/flow.mp3,Ada,Tides,Flow,3/5,1999
      a/rise.mp3,Bo,Arcs (Disc 1),Rise,1/2,2001
      a/peak.mp3,Bo,Arcs (Disc 1),Peak,2/2,2001
      q/flash.mp3,Queen,Greatest Hits,Flash,1/3,1981
      q/save.mp3,Queen,Greatest Hits,Save Me,3/3,1981
      m/one.mp3,Cy,Night Ferry,One,1/4,2004
      m/two.mp3,Di,Night Ferry,Two,2/4,2004
      m/four.mp3,Ed,Night Ferry,Four,4/4,2004
      """
    first_shown = """
      Ada/Tides (1999)/  (album, 2 tracks)
        01 Surf.mp3  <- t/surf.mp3
        03 Flow.mp3  <- t/flow.mp3
        cover.jpg    <- t/cover.jpg
        MISSING tracks 2, 4-5

      Bo/Arcs (2001)/  (album, 2 tracks)
        01 Rise.mp3  <- a/rise.mp3
        02 Peak.mp3  <- a/peak.mp3
        01 Rise.lrc  <- a/rise.lrc

      Queen/Greatest Hits (1981)/  (album, 2 tracks)
        01 Flash.mp3    <- q/flash.mp3
        03 Save Me.mp3  <- q/save.mp3
        MISSING track 2

      Various Artists/Night Ferry (2004)/  (compilation, 3 tracks)
        01 Cy - One.mp3   <- m/one.mp3
        02 Di - Two.mp3   <- m/two.mp3
        04 Ed - Four.mp3  <- m/four.mp3
        MISSING track 3

      9 tracks in 4 releases. 3 releases are incomplete.
      Shelved 11 files.

      """
    expect_batch("first", " --move", first, ["t/cover.jpg", "a/rise.lrc"], first_shown)

    missing_at_first = """
      Ada/Tides (1999)/  (album, 2 tracks)
        MISSING tracks 2, 4-5

      Queen/Greatest Hits (1981)/  (album, 2 tracks)
        MISSING track 2

      Various Artists/Night Ferry (2004)/  (compilation, 3 tracks)
        MISSING track 3

      9 tracks in 4 releases. 3 releases are incomplete.

      """
    expect_missing(missing_at_first)

    others = """
      path,artist,album,title,track,year
      dlx/ebb.mp3,Ada,Tides (Deluxe Edition),Ebb,2/7,1999
      abba/waterloo.mp3,ABBA,Greatest Hits,Waterloo,2/3,1975
      again/rise.flac,Bo,Arcs,Rise,1/2,2001
      again/peak.flac,Bo,Arcs,Peak,2/2,2001
      """
    others_shown = """
      ABBA/Greatest Hits (1975)/  (album, 1 track)
        02 Waterloo.mp3  <- abba/waterloo.mp3
        MISSING tracks 1, 3

      Ada/Tides (1999) [Deluxe Edition]/  (album, 1 track)
        02 Ebb.mp3  <- dlx/ebb.mp3
        MISSING tracks 1, 3-7

      Bo/Arcs (2001) [FLAC]/  (album, 2 tracks)
        01 Rise.flac  <- again/rise.flac
        02 Peak.flac  <- again/peak.flac

      4 tracks in 3 releases. 2 releases are incomplete.
      Nothing has moved yet. Add --move to go ahead.

      """
    expect_batch("others", "", others, [], others_shown)

    second = """
      path,artist,album,title,track,year
      dl/ebb.mp3,ADA,Tidse,Ebb,2/5,1999
      dl/calm.mp3,Ada feat. Gus,Tides,Calm,4,
      x/three.mp3,Flo,Night Ferry,Three,3/4,2004
      """
    second_shown = """
      Ada/Tides (1999)/  (album, 4 tracks, 2 new)
        02 Ebb.mp3     <- dl/ebb.mp3
        04 Calm.mp3    <- dl/calm.mp3
        02 Ebb.lrc     <- dl/ebb.lrc
        cover (2).jpg  <- dl/cover.jpg
        MISSING track 5

      Various Artists/Night Ferry (2004)/  (compilation, 4 tracks, 1 new)
        03 Flo - Three.mp3  <- x/three.mp3

      3 tracks in 2 releases. 1 release is incomplete.
      Shelved 5 files.

      """
    expect_batch("second", " --move", second, ["dl/ebb.lrc", "dl/cover.jpg"], second_shown)

    third = """
      path,artist,album,title,track,year
      b/fall.mp3,Bo,Arcs (Disc 2),Fall,1/3,2001
      b/rest.mp3,Bo,Arcs (Disc 2),Rest,3/3,2001
      """
    third_shown = """
      Bo/Arcs (2001)/  (album, 2 discs, 4 tracks, 2 new)
        1-01 Rise.mp3  (was 01 Rise.mp3)
        1-02 Peak.mp3  (was 02 Peak.mp3)
        2-01 Fall.mp3  <- b/fall.mp3
        2-03 Rest.mp3  <- b/rest.mp3
        1-01 Rise.lrc  (was 01 Rise.lrc)
        MISSING disc 2 track 2

      2 tracks in 1 release. 1 release is incomplete.
      Shelved 5 files.

      """
    expect_batch("third", " --move", third, [], third_shown)

    still_missing = """
      Ada/Tides (1999)/  (album, 4 tracks)
        MISSING track 5

      Bo/Arcs (2001)/  (album, 2 discs, 4 tracks)
        MISSING disc 2 track 2

      Queen/Greatest Hits (1981)/  (album, 2 tracks)
        MISSING track 2

      14 tracks in 4 releases. 3 releases are incomplete.

      """
    expect_missing(still_missing)

    write_file("shelf/Queen/Greatest Hits (1981)/put here by hand.mp3", "by hand")
    fourth = """
      path,artist,album,title,track,year
      dl/race.mp3,Queen,Greatest Hits,Bicycle Race,2/3,1981
      """
    fourth_shown = """
      Queen/Greatest Hits (1981) [2]/  (album, 1 track)
        02 Bicycle Race.mp3  <- dl/race.mp3
        MISSING tracks 1, 3

      1 track in 1 release. 1 release is incomplete.
      Nothing has moved yet. Add --move to go ahead.

      """
    expect_batch("fourth", "", fourth, [], fourth_shown)
  })
}

test "a shelved album is joined and renumbered wherever the shelf is, and isn't part of the heap"
    with scenarios {
  on_machine(() => {
    shelf = each("shelf", "heap", "heap/in")
    _ = shelve(
      ["a.mp3,Ada,Tides,Ebb,99", "x/b.mp3,Bo,Arcs,Rise,1"],
      ["a.en.lrc", "x/cover.jpg"],
      shelf,
    )
    expected = """
      Ada/Tides/  (album, 2 tracks, 1 new)
        099 Ebb.mp3     (was 99 Ebb.mp3)
        101 Flow.mp3    <- c.mp3
        099 Ebb.en.lrc  (was 99 Ebb.en.lrc)
        MISSING tracks 1-98, 100

      1 track in 1 release. 1 release is incomplete.
      Shelved 3 files.

      """
    expect shelve(["c.mp3,Ada,Tides,Flow,101"], [], shelf) == expected
    expect tree().has("{shelf}/Ada/Tides/099 Ebb.en.lrc = a.en.lrc")
  })
}

test "two shelved albums are never merged, and one that gains nothing has no say" with scenarios {
  on_machine(() => {
    _ = shelve(["a.mp3,Ada,Tides,Surf,1", "b.mp3,Ada,Tides,Ebb,2"])
    _ = shelve(["b.mp3,Ada,Tides,Ebb,2", "c.mp3,Ada,Tides,Flow,3"])
    delete_file("shelf/Ada/Tides [2]/02 Ebb.mp3")
    _ = shelve(["d.mp3,Ada,Tides,Calm,4"])
    _ = shelve(["e.mp3,Bo,Tides,Rise,201"])
    _ = shelve(["f.mp3,Bo,Tides,Fall,202"])
    expect remembered() == [
      "Ada/Tides [2]/03 Flow.mp3",
      "Ada/Tides/01 Surf.mp3",
      "Ada/Tides/02 Ebb.mp3",
      "Ada/Tides/04 Calm.mp3",
      "Bo/Tides/2-01 Rise.mp3",
      "Bo/Tides/2-02 Fall.mp3",
    ]
  })
}

test "tracks that have their album's title only from their folder join it too" with scenarios {
  on_machine(() => {
    _ = shelve(["a.mp3,Ada,Tides,Surf,1"])
    shown = shelve(["Tidse/b.mp3,Ada,,Ebb,2", "Tidse/c.mp3,Ada,,Flow,3"])
    expect shown.starts_with("Ada/Tides/  (album, 3 tracks, 2 new)")
  })
}

data Arrival { batch: Pick, folder: Pick, artist: Pick, is_mono: Bool, disc: Pick, number: Pick }
type Arrivals = List<Arrival> where it.size <= 9

fn Arrival.row(self, path: Str) -> Text {
  artist = ["Ada", "Ada feat. Bo", "Bo"][@artist]
  album = "Tides{if @is_mono { " (Mono)" } else { "" }}{["", " CD1", " CD2"][@disc]}"
  "{path},{artist},{album},Song {@number},{["1/3", "2/3", "A1/3"][@number]},1999"
}

// A track with no edition may take that of two thirds of its folder.
fn Arrival.may_take_edition(self, all: [Arrival]) -> Bool {
  beside = all.filter(other => other.batch == @batch and other.folder == @folder)
  not @is_mono and @folder > 0 and beside.count(other => other.is_mono) * 3 >= beside.size * 2
}

// Returns where each file is now, by its first path.
fn whereabouts() -> Map<Text, Text> {
  Map.of_pairs(contents().map((path, bytes) => (bytes.utf8_lossy(), copy path)))
}

test "whatever the batches, shelved files keep their folders, and no album gets rival files" (
  drawn: Arrivals,
  shelf_at: Pick,
) with scenarios {
  set_time_limit(120s)
  shelf = ["shelf", "heap", "heap/in"][shelf_at]
  with_heap("", ["rip.log"], () => {
    var arrived = Map<Text, Arrival>()
    for batch in 0..3 {
      (earlier, was_at) = (arrived.keys(), whereabouts())
      var rows = List<Text>(), lyrics = List<Text>()
      for at, file in drawn {
        if file.batch != batch { continue }
        stem = "{["", "x/", "y/"][file.folder]}f{at}"
        arrived[stem] = file
        rows.push(file.row("{stem}.mp3"))
        lyrics.push("{stem}.lrc")
      }

      add_batch(rows, lyrics)
      before = contents()
      shown = run_command("tags.csv heap {shelf}").stdout
      expect run_command("tags.csv heap {shelf} --move").exit_code == 0
      expect contents() == as_promised(shown, shelf, before)

      is_at = whereabouts()
      for stem in earlier {
        expect files.folder_of(is_at["{stem}.mp3"]) == files.folder_of(was_at["{stem}.mp3"])
      }

      var places = Set<(Text, Int, Int)>()
      for stem, file in arrived {
        path = is_at["{stem}.mp3"]
        folder = copy files.folder_of(path)
        expect places.add((folder, max(file.disc, 1), file.number))
        expect folder.contains("[Mono]") == file.is_mono or file.may_take_edition(drawn)
        expect is_at["{stem}.lrc"] == path.replace(".mp3", ".lrc")
      }

      expect remembered(shelf).map(path => "{shelf}/{path}")
        == arrived.map((stem, _) => is_at["{stem}.mp3"]).sorted()
    }
  })
}

test "a shelf with no record is sorted onto itself, and then completed in place" with scenarios {
  on_machine(() => {
    add_batch([
      "Ada/Tides (1999)/01 Ebb.mp3,Ada,Tides,Ebb,1/3,1999",
      "new/flow.mp3,Ada,Tides,Flow,2/3,1999",
    ])
    expect_refusal("--missing heap", "record")

    sorted = """
      Ada/Tides (1999)/  (album, 2 tracks)
        01 Ebb.mp3   (in place)
        02 Flow.mp3  <- new/flow.mp3
        MISSING track 3

      2 tracks in 1 release. 1 release is incomplete.
      Shelved 1 file.

      """
    expect run_command("tags.csv heap heap --move") == CommandResult { stdout: sorted }

    add_batch(["calm.mp3,Ada feat. Bo,Tidse,Calm,3/3,1999"])
    stdout = """
      Ada/Tides (1999)/  (album, 3 tracks, 1 new)
        03 Calm.mp3  <- calm.mp3

      1 track in 1 release. 0 releases are incomplete.
      Shelved 1 file.

      """
    expect run_command("tags.csv heap heap --complete --move") == CommandResult { stdout }
  })
}
