import server/scenarios { CommandResult, run_command }
import ./grouping { grouped }
import ./samples { Filing, albums_of, memberships, plan_of, rows }
import ./scenes { expect_preview, with_heap }

test "a compilation is recognized with no tag that says so" {
  folder = each("x/", "", "Artist #/Summer/")
  tags = each("", "/4", "/4|year=1999", "/4|year=199#")
  expect grouped(rows("{folder}a#.mp3|Artist #|Summer|#{tags}", [1, 2, 3, 4])) == "a1 a2 a3 a4"
}

test "a compilation in its own folder may name each artist as the album's" {
  expect grouped(rows("x/a#.mp3|Artist #|Summer|#|by=Artist #|year=199#", [1, 2, 3])) == "a1 a2 a3"
}

test "a loose compilation may have songs from two years" {
  expect grouped(
    rows("a#.mp3|Artist #|Summer|#/6|year=1998", [1, 3, 5])
      + rows("a#.mp3|Artist #|Summer|#/6|year=1999", [2, 4, 6])
  ) == "a1 a2 a3 a4 a5 a6"
}

test "a tag is enough to gather a few tracks of a compilation" {
  tag = each("compilation=1", "by=VA")
  expect grouped(rows("#/a#.mp3|Artist #|Summer|#/20|{tag}", [2, 9])) == "a2 a9"
}

test "strays from unrelated albums don't make a compilation" {
  expect grouped(rows("#/a#.mp3|Artist #|Greatest Hits|#/3|year=199#", [1, 2, 3])) == "a1 / a2 / a3"
  expect grouped(rows("#/a#.mp3|Artist #|Summer|#/1#", [1, 2, 3])) == "a1 / a2 / a3"
  expect grouped(rows("#/a#.mp3|Artist #|Summer|#", [2, 5, 9])) == "a2 / a5 / a9"
  expect grouped(rows("#/a#.mp3|Artist #|Greatest Hits|#/20|year=1999", [1, 2, 3]))
    == "a1 / a2 / a3"
  expect grouped(rows("a#.mp3|Artist #|{each("Summer", "Gold")}|", [1, 2, 3])) == "a1 / a2 / a3"
}

test "scattered positions are a compilation only if most are there" {
  tags = "#/a#.mp3|Artist #|Summer|A#"
  expect grouped(rows(tags, [1, 2, 3])) == "a1 a2 a3"
  expect grouped(rows(tags, [2, 5, 9])) == "a2 / a5 / a9"
}

test "a compilation is told from an album with its title, though they share an artist" {
  (album, mix) = each(("x/", "y/"), ("", ""))
  expect grouped(
    rows("{album}a#.mp3|Artist 3|Gold|#/5|year=1999", [1, 2, 4])
      + rows("{mix}b#.mp3|Artist #|Gold|#/3|year=2005", [1, 2, 3])
  ) == "a1 a2 a4 / b1 b2 b3"
}

test "two compilations with the same title stay apart" {
  tag = each("", "|by=Various")
  expect grouped(
    rows("#/a#.mp3|Artist #|Summer|#/3|year=1999{tag}", [1, 2, 3])
      + rows("#/b#.mp3|Band #|Summer|#/3|year=2005{tag}", [1, 2, 3])
  ) == "a1 a2 a3 / b1 b2 b3"
}

test "a compilation's discs are joined from different folders" {
  expect grouped(
    rows("x/a#.mp3|Artist #|Summer|#|disc=1", [1, 2, 3])
      + rows("y/b#.mp3|Band #|Summer|#|disc=2", [1, 2, 3])
  ) == "a1 a2 a3 b1 b2 b3"
}

test "a guest on most of a disc doesn't split it from the rest of a compilation" {
  expect grouped(
    rows("x/a#.mp3|Artist # feat. Di|Summer|#|disc=1", [1, 2, 3])
      + rows("y/b#.mp3|Band #|Summer|#|disc=2", [1, 2, 3])
  ) == "a1 a2 a3 b1 b2 b3"
}

test "the preview tells a compilation from an album with its title" with scenarios {
  export_text = """
    path,artist,album,title,track,disc
    mix/a.mp3,Ada,Summer,Ebb,1,1/2
    mix/b.mp3,Bo,Summer,Flow,2,1/2
    mix/c.mp3,Cy,Summer,Slack,3,1/2
    own/a.mp3,Ada,Summer,Ebb,1,
    """
  with_heap(export_text, ["mix/a.mp3", "mix/b.mp3", "mix/c.mp3", "own/a.mp3"], () => {
    expected = """
      Ada/Summer/  (album, 1 track)
        01 Ebb.mp3  <- own/a.mp3

      Various Artists/Summer/  (compilation, 2 discs, 3 tracks)
        1-01 Ada - Ebb.mp3   <- mix/a.mp3
        1-02 Bo - Flow.mp3   <- mix/b.mp3
        1-03 Cy - Slack.mp3  <- mix/c.mp3
        MISSING disc 2

      4 tracks in 2 releases. 1 release is incomplete.
      Nothing has moved yet. Add --move to go ahead.

      """
    expect run_command("tags.csv heap shelf") == CommandResult { stdout: expected }
  })
}

test "a tagged compilation keeps an artist's three tracks, apart from his own album"
    with scenarios {
  export_text = """
    path,artist,album,title,track,year,compilation
    1.mp3,Bing,Christmas Hits,Song 1,1,2004,1
    2.mp3,Al,Christmas Hits,Song 2,2,2004,1
    3.mp3,Bing,Christmas Hits,Song 3,3,2004,1
    4.mp3,Cy,Christmas Hits,Song 4,4,2004,1
    5.mp3,Di,Christmas Hits,Song 5,5,2004,1
    6.mp3,Bing,Christmas Hits,Song 6,6,2004,1
    7.mp3,Ed,Christmas Hits,Song 7,7,2004,1
    8.mp3,Flo,Christmas Hits,Song 8,8,2004,1
    own/1.mp3,Bing,Christmas Hits,Carol 1,1,1955,
    own/2.mp3,Bing,Christmas Hits,Carol 2,2,1955,
    own/3.mp3,Bing,Christmas Hits,Carol 3,3,1955,
    """
  expected = """
    Bing/Christmas Hits (1955)/  (album, 3 tracks)
      01 Carol 1.mp3  <- own/1.mp3
      02 Carol 2.mp3  <- own/2.mp3
      03 Carol 3.mp3  <- own/3.mp3

    Various Artists/Christmas Hits (2004)/  (compilation, 8 tracks)
      01 Bing - Song 1.mp3  <- 1.mp3
      02 Al - Song 2.mp3    <- 2.mp3
      03 Bing - Song 3.mp3  <- 3.mp3
      04 Cy - Song 4.mp3    <- 4.mp3
      05 Di - Song 5.mp3    <- 5.mp3
      06 Bing - Song 6.mp3  <- 6.mp3
      07 Ed - Song 7.mp3    <- 7.mp3
      08 Flo - Song 8.mp3   <- 8.mp3

    11 tracks in 2 releases. 0 releases are incomplete.
    """
  expect_preview(export_text, expected)
}

test "a tagged compilation is whole, though it's filed by artist and each has a year"
    with scenarios {
  export_text = """
    path,artist,album,title,track,year,compilation
    Bing/Summer Mix/1.mp3,Bing,Summer Mix,Song 1,1/8,1960,1
    Al/Summer Mix/2.mp3,Al,Summer Mix,Song 2,2/8,1961,1
    Bing/Summer Mix/3.mp3,Bing,Summer Mix,Song 3,3/8,1960,1
    Cy/Summer Mix/4.mp3,Cy,Summer Mix,Song 4,4/8,1962,1
    Di/Summer Mix/5.mp3,Di,Summer Mix,Song 5,5/8,1963,1
    Bing/Summer Mix/6.mp3,Bing,Summer Mix,Song 6,6/8,1960,1
    Ed/Summer Mix/7.mp3,Ed,Summer Mix,Song 7,7/8,1964,1
    Flo/Summer Mix/8.mp3,Flo,Summer Mix,Song 8,8/8,1965,1
    """
  expected = """
    Various Artists/Summer Mix/  (compilation, 8 tracks)
      01 Bing - Song 1.mp3  <- Bing/Summer Mix/1.mp3
      02 Al - Song 2.mp3    <- Al/Summer Mix/2.mp3
      03 Bing - Song 3.mp3  <- Bing/Summer Mix/3.mp3
      04 Cy - Song 4.mp3    <- Cy/Summer Mix/4.mp3
      05 Di - Song 5.mp3    <- Di/Summer Mix/5.mp3
      06 Bing - Song 6.mp3  <- Bing/Summer Mix/6.mp3
      07 Ed - Song 7.mp3    <- Ed/Summer Mix/7.mp3
      08 Flo - Song 8.mp3   <- Flo/Summer Mix/8.mp3

    8 tracks in 1 release. 0 releases are incomplete.
    """
  expect_preview(export_text, expected)
}

// Who has each of these tracks. The other half are by an artist each, so nobody has most.
const shared_numbers: List<Int> = [1, 2, 3, 5, 8, 12]
type Singer = bing | al | one_off
type Dating = one_year | by_artist | undated

test "a tagged compilation is one release, however its artists share it, and takes no one's album" (
  singers: [Singer; 6],
  filing: Filing,
  dating: Dating,
  has_totals: Bool,
  is_common_title: Bool,
  is_own_album_tagged: Bool,
) {
  title = if is_common_title { "Christmas Hits" } else { "Summer Mix" }
  var lines = List<Text>(), paths = List<Text>()
  for number in 1..=12 {
    singer: Singer = if shared_numbers.find(number) is some(at) { singers[at] } else { :one_off }
    (artist, own_year) = match singer {
      :bing => ("Bing", 1960)
      :al => ("Al", 1961)
      :one_off => ("Band {number}", 1961 + number)
    }

    year = match dating {
      :one_year => "2004"
      :by_artist => "{own_year}"
      :undated => ""
    }

    path = "{filing.folder(artist, title, 0)}c{number}.mp3"
    count = "{number}{if has_totals { "/12" } else { "" }}"
    lines.push("{path}|{artist}|{title}|{count}|year={year}|compilation=1")
    paths.push(path)
  }

  // It's the longer, since a track with a free number in its folder would rightly be its guest.
  own = "{filing.folder("Bing", title, 1)}a#.mp3"
  numbers = List.filled_by(13, at => at + 1)
  tags = "#{if has_totals { "/13" } else { "" }}|year=1955|compilation={Int(is_own_album_tagged)}"
  lines.append(rows("{own}|Bing|{title}|{tags}", numbers))
  expect memberships(plan_of(lines)) == [paths.sorted(), rows(own, numbers).sorted()].sorted()
}

test "a tagged compilation with gaps keeps an artist's three tracks too" {
  (title, year) = each(("Gold", "2004"), ("Summer", "2004"), ("Summer", "199#"))
  expect albums_of(
    rows("a#.mp3|Bing|{title}|#|compilation=1|year={year.replace("#", "0")}", [1, 3, 6])
      + rows("a#.mp3|Artist #|{title}|#|compilation=1|year={year}", [2, 4, 7, 9])
  ) == "a1 a2 a3 a4 a6 a7 a9"
}

test "an artist's own album doesn't fill a compilation's gaps, though it has the tag too" {
  title = each("Gold", "Summer")
  expect albums_of(
    rows("{each("", "x/")}a#.mp3|Bing|{title}|#|compilation=1|year=1955", [1, 2, 3])
      + rows("b#.mp3|Artist #|{title}|#|compilation=1|year=2004", [4, 5, 6, 7, 8])
  ) == "a1 a2 a3 / b4 b5 b6 b7 b8"
}

test "parts of several artists' albums with a common title stay apart, though they have the tag" {
  year = each("", "1999")
  expect albums_of(
    rows("a#.mp3|Ada|Gold|#|compilation=1|year={year}", [1, 2, 5])
      + rows("b#.mp3|Bo|Gold|#|compilation=1|year={year}", [3, 7, 11])
      + rows("c#.mp3|Cy|Gold|#|compilation=1|year={year}", [4, 6, 8])
  ) == "a1 a2 a5 / b11 b3 b7 / c4 c6 c8"
}

test "an artist's tracks from a compilation don't run on from his own album in its folder" {
  (own, total) = each(("", ""), ("/3", "/9"))
  (year, years) = each(("2004", "2004"), ("1960", "199#"))
  expect albums_of(
    rows("Bing/Gold/a#.mp3|Bing|Gold|#{own}|year=1955", [1, 2, 3])
      + rows("Bing/Gold/b#.mp3|Bing|Gold|#{total}|compilation=1|year={year}", [4, 6, 8])
      + rows("#/Gold/b#.mp3|Artist #|Gold|#{total}|compilation=1|year={years}", [1, 2, 3, 5, 7, 9])
  ) == "a1 a2 a3 / b1 b2 b3 b4 b5 b6 b7 b8 b9"
}
