import server/scenarios
import ./main { on_machine }
import ./samples { albums_of, rows }
import ./scenes { expect_batch }

test "a late track fills its own edition's gap, though it arrives with another edition"
    with scenarios {
  on_machine(() => {
    first = """
      path,artist,album,title,track,year
      a/1.mp3,Bo,Tides,Song 1,1/5,1967
      a/2.mp3,Bo,Tides,Song 2,2/5,1967
      a/4.mp3,Bo,Tides,Song 4,4/5,1967
      a/5.mp3,Bo,Tides,Song 5,5/5,1967
      b/1.mp3,Bo,Tides (Mono),Song 1,1/5,1967
      b/2.mp3,Bo,Tides (Mono),Song 2,2/5,1967
      """
    first_shown = """
      Bo/Tides (1967)/  (album, 4 tracks)
        01 Song 1.mp3  <- a/1.mp3
        02 Song 2.mp3  <- a/2.mp3
        04 Song 4.mp3  <- a/4.mp3
        05 Song 5.mp3  <- a/5.mp3
        MISSING track 3

      Bo/Tides (1967) [Mono]/  (album, 2 tracks)
        01 Song 1.mp3  <- b/1.mp3
        02 Song 2.mp3  <- b/2.mp3
        MISSING tracks 3-5

      6 tracks in 2 releases. 2 releases are incomplete.
      Shelved 6 files.

      """
    expect_batch("heap", " --move", first, [], first_shown)

    more = """
      path,artist,album,title,track,year
      x/3.mp3,Bo,Tides,Song 3,3/5,1967
      x/4.mp3,Bo,Tides (Mono),Song 4,4/5,1967
      x/5.mp3,Bo,Tides (Mono),Song 5,5/5,1967
      """
    more_shown = """
      Bo/Tides (1967)/  (album, 5 tracks, 1 new)
        03 Song 3.mp3  <- x/3.mp3

      Bo/Tides (1967) [Mono]/  (album, 4 tracks, 2 new)
        04 Song 4.mp3  <- x/4.mp3
        05 Song 5.mp3  <- x/5.mp3
        MISSING track 3

      3 tracks in 2 releases. 1 release is incomplete.
      Nothing has moved yet. Add --move to go ahead.

      """
    expect_batch("more", "", more, [], more_shown)
  })
}

// How the ordinary album compares with a track that lies beside two of the mono edition.
type Ordinary = has_gap | has_track | ends_before | other_artist | other_year | other_total
type Count = with_total | bare | on_side | on_disc_two

test "a track takes its neighbors' edition just if no ordinary album of its own has a gap for it" {
  (ordinary, count, folder) = (each(Ordinary.all), each(Count.all), each("", "y/", "y#/"))
  number = match count {
    :with_total => "#/6"
    :bare => "#"
    :on_side => "A#"
    :on_disc_two => "#/6|disc=2"
  }

  tags = "Bo|Tides|{number}|year=1967"
  (own_tags, own_numbers): (Text, List<Int>) = match ordinary {
    :has_gap => (tags, [1, 2, 4])
    :has_track => (tags, [1, 3, 4])
    :ends_before => (tags.replace("/6", ""), [1, 2])
    :other_artist => (tags.replace("Bo", "Cy"), [1, 2, 4])
    :other_year => (tags.replace("1967", "1968"), [1, 2, 4])
    :other_total => if tags.has('/') { (tags.replace("/6", "/4"), [1, 2, 4]) } else { return }
  }

  sorted = albums_of(
    rows("{folder}a#.mp3|{own_tags}", own_numbers)
      + rows("x/t.mp3|{tags}", [3])
      + rows("x/m#.mp3|{tags.replace("Tides", "Tides (Mono)")}", [4, 5])
  )
  own = rows("a#", own_numbers).join(" ")
  expect sorted == if ordinary == :has_gap { "{own} t / m4 m5" } else { "{own} / m4 m5 t" }
}

test "a folder's name still gives its edition, and a gap takes only one track" {
  ordinary = rows("y/a#.mp3|Bo|Tides|#/5", [1, 2])
  mono = rows("@/m#.mp3|Bo|Tides (Mono)|#/5", [4, 5]) + ["@/t.mp3|Bo|Tides|3/5"]
  expect albums_of(ordinary + mono.map(line => line.replace("@", "Tides (Mono)")))
    == "a1 a2 / m4 m5 t"
  expect albums_of(ordinary + ["w", "x"].flat_map(at => mono.map(line => line.replace("@", at))))
    == "a1 a2 t / m4 m5 / m4 m5 t"
}
