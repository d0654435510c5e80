// Puts a plan into words.
import printf
import unicode
import ./files
import ./missing { Missing }
import ./naming { Label }
import ./plan { Album, Plan }
import ./release { Release }
import ./space { Placement, Roots }
import ./track { Track }
import ./transfer { Transfer }

pub fn describe(plan: Plan, roots: Roots) -> Text {
  kept = plan.originals_to_keep()
  var sections = plan.albums.map(album => album_lines(album, kept, roots))
  if not plan.leftovers.is_empty() {
    sections.push(
      ["Staying where they are:"]
        + plan.leftovers.map(left => "  {left.path}: {left.reason.message}")
    )
  }

  if not plan.absent.is_empty() {
    sections.push(
      ["In the export, but not in the heap:"]
        + plan.absent.map(row => "  {row.path} (line {row.line})")
    )
  }

  track_count = plan.albums.sum(album => album.new_count())
  incomplete_count = plan.albums.count(album => not album.missing.is_empty())
  sections.push([summary(track_count, plan.albums.size, incomplete_count)] + waiting_lines(plan))
  sections.map(lines => printable(lines)).join("\n")
}

// The keys are the albums' folders on the shelf.
pub fn describe_missing(albums: Map<Text, Release>) -> Text {
  var incomplete = albums.filter_map((folder, release) => {
    tracks = release.in_order()
    missing = Missing.of(tracks)
    if missing.is_empty() { return none }
    label = Label.of(release)
    lines = [heading(folder, label, tracks)] + missing_lines(missing, label)
    some(((copy label.artist.key, copy folder), lines))
  })

  incomplete.sort_by(((order, _)) => order)
  track_count = albums.map((_, release) => release.tracks.size).sum()
  sections =
    incomplete.map(((_, lines)) => lines) + [[summary(track_count, albums.size, incomplete.size)]]
  sections.map(lines => printable(lines)).join("\n")
}

pub fn describe_unfinished(transfers: [Transfer]) -> Text {
  lines = transfers.flat_map(transfer => transfer.to.map(to => "  {to}  {origin(transfer.from)}"))
  printable(
    ["An earlier move has to be finished first. Some of its files may have moved already:"] + lines
  )
}

// File names may hold characters that a terminal would act on.
fn printable(lines: [Text]) -> Text {
  lines.map(line => "{printf.replace_control_chars(line)}\n").join("")
}

fn heading(folder: Str, label: Label, tracks: [Track], last_fact: Text? = none) -> Text {
  var facts: List<Text> = [if label.is_compilation { "compilation" } else { "album" }]
  if label.disc_count > 1 { facts.push("{label.disc_count} discs") }
  facts.push(tracks.size.with_noun("track", "tracks"))
  unnumbered_count = tracks.count(track => not track.is_numbered())
  if unnumbered_count > 0 { facts.push("{unnumbered_count} with no number") }
  if last_fact is some(fact) { facts.push(fact) }
  "{folder}/  ({facts.join(", ")})"
}

fn missing_lines(missing: Missing, label: Label) -> List<Text> {
  missing.phrases(label.disc_count > 1).map(phrase => "  MISSING {phrase}")
}

fn album_lines(album: Album, kept: Set<Text>, roots: Roots) -> List<Text> {
  if album.is_waiting {
    return [heading(album.folder, album.label, album.tags, "waiting")]
      + missing_lines(album.missing, album.label)
  }

  joining: Text? = if album.is_joined() { "{album.new_count().with_commas()} new" } else { none }
  var lines: List<Text> = [heading(album.folder, album.label, album.tags, joining)]
  contents = (album.tracks + album.extras).filter(file => files.shelf_path(file.from) != file.to)
  width = contents.map(file => unicode.display_width(name_in(album, file))).max() else 0
  for file in contents {
    note = if kept.has(file.from) { " (copied)" } else { "" }
    source = if file.is_in_place(roots) { "(in place)" } else { "{origin(file.from)}{note}" }
    lines.push("  {unicode.pad_end(name_in(album, file), width)}  {source}")
  }

  lines + missing_lines(album.missing, album.label)
}

fn origin(from: Str) -> Text {
  if files.is_remembered(from) { "(was {files.name_of(from)})" } else { "<- {from}" }
}

fn name_in(album: Album, file: Placement) -> Text { file.to.trim_prefix("{album.folder}/") }

fn summary(track_count: Int, release_count: Int, incomplete_count: Int) -> Text {
  tracks = track_count.with_noun("track", "tracks")
  releases = release_count.with_noun("release", "releases")
  incomplete = incomplete_count.with_noun("release is", "releases are")
  "{tracks} in {releases}. {incomplete} incomplete."
}

fn waiting_lines(plan: Plan) -> List<Text> {
  sizes = plan.albums.filter_map(album => if album.is_waiting { album.tracks.size } else { none })
  if sizes.is_empty() { return [] }
  tracks = sizes.sum().with_noun("track", "tracks")
  ["Waiting: {tracks} in {sizes.size.with_noun("release", "releases")}."]
}
