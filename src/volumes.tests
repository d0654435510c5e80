import server/scenarios
import ./main { on_machine }
import ./samples { Filing, albums_of, memberships, plan_of, rows }
import ./scenes { expect_missing, expect_preview, shelve }

test "two compilations with one title and an artist in common keep their own tracks"
    with scenarios {
  export_text = """
    path,artist,album,title,track,year,compilation
    mix/2004-s1.mp3,Ada,Summer Mix,Song 2004 1,1/3,2004,
    mix/2004-s2.mp3,Bo,Summer Mix,Song 2004 2,2/3,2004,
    mix/2004-s3.mp3,Cy,Summer Mix,Song 2004 3,3/3,2004,
    mix/2005-s1.mp3,Di,Summer Mix,Song 2005 1,1/3,2005,
    mix/2005-s2.mp3,Ed,Summer Mix,Song 2005 2,2/3,2005,
    mix/2005-s3.mp3,Ada,Summer Mix,Song 2005 3,3/3,2005,
    Flo/Winter Beats/2010-s1.mp3,Flo,Winter Beats,Song 2010 1,1/3,2010,1
    Gus/Winter Beats/2010-s2.mp3,Gus,Winter Beats,Song 2010 2,2/3,2010,1
    Hal/Winter Beats/2010-s3.mp3,Hal,Winter Beats,Song 2010 3,3/3,2010,1
    Ike/Winter Beats/2011-s1.mp3,Ike,Winter Beats,Song 2011 1,1/3,2011,1
    Jo/Winter Beats/2011-s2.mp3,Jo,Winter Beats,Song 2011 2,2/3,2011,1
    Flo/Winter Beats/2011-s3.mp3,Flo,Winter Beats,Song 2011 3,3/3,2011,1
    """
  expected = """
    Various Artists/Summer Mix (2004)/  (compilation, 3 tracks)
      01 Ada - Song 2004 1.mp3  <- mix/2004-s1.mp3
      02 Bo - Song 2004 2.mp3   <- mix/2004-s2.mp3
      03 Cy - Song 2004 3.mp3   <- mix/2004-s3.mp3

    Various Artists/Summer Mix (2005)/  (compilation, 3 tracks)
      01 Di - Song 2005 1.mp3   <- mix/2005-s1.mp3
      02 Ed - Song 2005 2.mp3   <- mix/2005-s2.mp3
      03 Ada - Song 2005 3.mp3  <- mix/2005-s3.mp3

    Various Artists/Winter Beats (2010)/  (compilation, 3 tracks)
      01 Flo - Song 2010 1.mp3  <- Flo/Winter Beats/2010-s1.mp3
      02 Gus - Song 2010 2.mp3  <- Gus/Winter Beats/2010-s2.mp3
      03 Hal - Song 2010 3.mp3  <- Hal/Winter Beats/2010-s3.mp3

    Various Artists/Winter Beats (2011)/  (compilation, 3 tracks)
      01 Ike - Song 2011 1.mp3  <- Ike/Winter Beats/2011-s1.mp3
      02 Jo - Song 2011 2.mp3   <- Jo/Winter Beats/2011-s2.mp3
      03 Flo - Song 2011 3.mp3  <- Flo/Winter Beats/2011-s3.mp3

    12 tracks in 4 releases. 0 releases are incomplete.
    """
  expect_preview(export_text, expected)
}

test "an artist's late tracks go to their own years' compilations, though they lie together"
    with scenarios {
  on_machine(() => {
    _ = shelve([
      "b.mp3,Bo,Summer Mix,Two,2/4,2004",
      "c.mp3,Cy,Summer Mix,Three,3/4,2004",
      "d.mp3,Di,Summer Mix,Four,4/4,2004",
      "e.mp3,Ed,Summer Mix,Ebb,1/4,2005",
      "f.mp3,Flo,Summer Mix,Flow,2/4,2005",
      "g.mp3,Gus,Summer Mix,Calm,4/4,2005",
    ])
    _ = shelve(["Ada/a.mp3,Ada,Summer Mix,One,1/4,2004", "Ada/b.mp3,Ada,Summer Mix,Surf,3/4,2005"])
    expect_missing("8 tracks in 2 releases. 0 releases are incomplete.\n")
  })
}

// Which of a compilation's six tracks Ada and Bo have, if any, and which is lost.
type Number = Int where 1 <= it <= 6
data Volume { ada: Number?, bo: Number?, lost: Number? }
type Volumes = List<Volume> where 2 <= it.size <= 3

test "each year's compilation keeps its own tracks, whoever is on the others too" (
  volumes: Volumes,
  filing: Filing,
  is_tagged: Bool,
  has_totals: Bool,
  is_common_title: Bool,
) {
  // Scattered tracks with a common title need a tag or totals to be a compilation at all.
  title = if is_common_title and (is_tagged or has_totals) { "Gold" } else { "Summer Mix" }
  tags = "{if has_totals { "/6" } else { "" }}|compilation={Int(is_tagged)}"
  var lines = List<Text>(), expected = List<List<Text>>()
  for at, volume in volumes {
    var members = List<Text>()
    for number in 1..=6 {
      if number == volume.lost { continue }
      artist = if number == volume.ada {
        "Ada"
      } else if number == volume.bo {
        "Bo"
      } else {
        "Band {at} {number}"
      }

      path = "{filing.folder(artist, title, at)}{at}_{number}.mp3"
      lines.push("{path}|{artist}|{title}|{number}{tags}|year={2004 + at}")
      members.push(path)
    }

    expected.push(members.sorted())
  }

  expect memberships(plan_of(lines)) == expected.sorted()
}

test "a compilation with songs of two years isn't taken for two, beside a namesake or a copy" {
  filing = each(Filing.all)
  (total, years) = each(("7", ["2004", "2005"]), ("6", ["1998", "1999"]))
  var lines = List<Text>()
  for number in 1..=6 {
    (ours, theirs) = (["1998", "1999"][number % 2], years[number % 2])
    (folder, other) = (filing.folder("A{number}", "Mix", 0), filing.folder("B{number}", "Mix", 1))
    lines.push("{folder}a{number}.mp3|A{number}|Mix|{number}/6|year={ours}")
    lines.push("{other}b{number}.flac|B{number}|Mix|{number}/{total}|year={theirs}")
  }

  lines.append(if total == "7" { ["b7.flac|B7|Mix|7/7|year=2004"] } else { [] })
  expect albums_of(lines).starts_with("a1 a2 a3 a4 a5 a6 / b1 b2 b3 b4 b5 b6")
}

test "two artists' collections aren't taken for yearly compilations" {
  tag = each("", "|compilation=1")
  expect albums_of(
    rows("x/a#.mp3|Ada|Gold|#/3|year=199#{tag}", [1, 2, 3])
      + [(1, 2), (2, 1), (3, 3)].map(((number, year)) => {
        "y/b{number}.mp3|Bo|Gold|{number}/3|year=199{year}{tag}"
      })
  ) == "a1 a2 a3 / b1 b2 b3"
}
