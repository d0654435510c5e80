import tasks

test "columns are found by any of their headings, in any order" {
  rows = parse("Album Artist,SourceFile,Genre,Track #,ALBUM\nAda,a.mp3,Pop,3/9, Night  Ferry \n")
  expect rows
    == [Row { line: 2, path: "a.mp3", album_artist: "Ada", track: "3/9", album: "Night Ferry" }]
}

test "cells may be separated by commas, tabs, semicolons or bars" {
  text = "path,album\r\na.mp3,X\r\n".replace(",", each(",", "\t", ";", "|"))
  expect parse(text) == [Row { line: 2, path: "a.mp3", album: "X" }]
}

test "a full path is preferred to a bare file name" {
  expect parse("FileName,SourceFile,Album\na.mp3,x/a.mp3,X")[0].path == "x/a.mp3"
}

test "the first heading that has a value is used" {
  rows = parse("path,album,year,date\na,X,,1999\nb,X,2001,1999")
  expect rows.map(row => row.year) == ["1999", "2001"]
}

test "short rows are filled out, and empty ones are passed over" {
  expect parse("path,album,title\n\n,,\na.mp3") == [Row { line: 4, path: "a.mp3" }]
}

test "quotes may be part of a title" {
  title = each(`12" Mix`, `"Heroes" (live)`, `"Unclosed`)
  expect parse("path\talbum\ttitle\na\tX\t{title}\nb\tX\tNext\n").map(row => row.title)
    == [title, "Next"]
}

test "a byte-order mark says how the text is encoded" {
  text = "\u{feff}path,album\na,Homogénic"
  var little = List<u8>(), big = List<u8>()
  for unit in text.to_utf16() {
    little.put_le16(unit)
    big.put_be16(unit)
  }

  for bytes in [copy text.bytes, little, big] { expect parse(bytes)[0].album == "Homogénic" }
}

fn refusal(bytes: [u8]) -> Text {
  _ = parse(bytes) catch e { return e.reason }
  "accepted"
}

test "an export that can't be trusted is refused" {
  expect refusal("") == "it's empty"
  expect refusal([0xe9, 'a']) == "it isn't UTF-8 or UTF-16 text"
  expect refusal([0xff, 0xfe, 'a']) == "it isn't UTF-8 or UTF-16 text"
  expect refusal("artist,album\n") == `its first line doesn't name a "path" column`
  expect refusal("path,album\na,X\nb,Y,Z") == "line 3: the row has more cells than the header"
  expect refusal("path,album\na,\"X\nb,Y") == "line 2: a quote isn't closed"
}

test "a damaged export is read or refused in good time" (position: u8, new_byte: u8?) {
  var bytes = copy "path,album,track\r\n\"a,b.mp3\",\"Né \"\"X\"\"\",1/2\nc.mp3,Y\n".bytes
  at = Int(position) % bytes.size
  if new_byte is some(byte) { bytes[at] = byte } else { bytes.truncate(at) }
  _ = tasks.isolated(limits: tasks.Limits { cpu: :total(1s) }, () => refusal(bytes).size)
}

test "a quote that opens one title and a quote that ends another don't swallow the rows between" {
  rows = parse("path\talbum\ttitle\na.mp3\tX\t\"Heroes\nb.mp3\tX\tFlow\nc.mp3\tX\tMix 12\"\n")
  expect rows.map(row => row.title) == [`"Heroes`, "Flow", `Mix 12"`]
}

test "every file keeps its row, wherever quotes stand and whether or not the cells are quoted" {
  separator = each(",", "\t", ";", "|")
  titles = [each(`"Heroes`, `"Heroes"`, "Ebb"), "Flow", each(`Mix 12"`, `"`, "Slack")]
  is_quoted = each(false, true)
  var text = "path{separator}album{separator}title\n"
  for at, title in titles {
    cell = if is_quoted {
      "\"{title.replace(`"`, `""`)}\nsecond{separator} line\""
    } else {
      copy title
    }

    text.add("{at}.mp3{separator}X{separator}{cell}\n")
  }

  // Only a tab-separated export may have a quote that's never closed.
  unclosed = [
    titles[0] == `"Heroes` and titles[2] == "Slack",
    titles[0] != `"Heroes` and titles[2] == `"`,
  ]
  if not is_quoted and separator != "\t" and unclosed.has(true) {
    expect refusal(text).ends_with("a quote isn't closed")
  } else {
    expect parse(text).map(row => row.path) == ["0.mp3", "1.mp3", "2.mp3"]
  }
}
