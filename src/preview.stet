// Puts a plan into words.
import printf
import unicode
import ./files
import ./plan { Album, Plan }
import ./space { Placement, Roots }
import ./transfer { Transfer }

pub fn describe(plan: Plan, roots: Roots) -> Text {
  var sections = plan.albums.map(album => album_lines(album, plan.kept, roots))
  if not plan.leftovers.is_empty() {
    sections.push(
      ["Staying where they are:"]
        + plan.leftovers.map(left => "  {left.path}: {left.reason.message}")
    )
  }

  if not plan.absent.is_empty() {
    sections.push(
      ["In the export, but not in the heap:"]
        + plan.absent.map(row => "  {row.path} (line {row.line})")
    )
  }

  sections.push([summary(plan)])
  sections.map(lines => printable(lines)).join("\n")
}

pub fn describe_unfinished(transfers: [Transfer]) -> Text {
  lines = transfers.flat_map(transfer => transfer.to.map(to => "  {to}  <- {transfer.from}"))
  printable(
    ["An earlier move has to be finished first. Some of its files may have moved already:"] + lines
  )
}

// File names may hold characters that a terminal would act on.
fn printable(lines: [Text]) -> Text {
  lines.map(line => "{printf.replace_control_chars(line)}\n").join("")
}

fn album_lines(album: Album, kept: Set<Text>, roots: Roots) -> List<Text> {
  label = album.label
  var facts: List<Text> = [if label.is_compilation { "compilation" } else { "album" }]
  if label.disc_count > 1 { facts.push("{label.disc_count} discs") }
  facts.push(album.tracks.size.with_noun("track", "tracks"))
  if album.unnumbered_count > 0 { facts.push("{album.unnumbered_count} with no number") }
  if album.new_count() < album.tracks.size { facts.push("{album.new_count().with_commas()} new") }

  var lines: List<Text> = ["{album.folder}/  ({facts.join(", ")})"]
  contents = (album.tracks + album.extras).filter(file => files.shelf_path(file.from) != file.to)
  width = contents.map(file => unicode.display_width(name_in(album, file))).max() else 0
  for file in contents {
    note = if kept.has(file.from) { " (copied)" } else { "" }
    origin = if file.is_in_place(roots) {
      "(in place)"
    } else if files.is_shelved(file.from) {
      "(was {files.name_of(file.from)})"
    } else {
      "<- {file.from}{note}"
    }

    lines.push("  {unicode.pad_end(name_in(album, file), width)}  {origin}")
  }

  for phrase in album.missing.phrases(label.disc_count > 1) { lines.push("  MISSING {phrase}") }

  lines
}

fn name_in(album: Album, file: Placement) -> Text { file.to.trim_prefix("{album.folder}/") }

fn summary(plan: Plan) -> Text {
  releases = plan.albums.size.with_noun("release", "releases")
  tracks = plan.albums.sum(album => album.new_count()).with_noun("track", "tracks")
  incomplete =
    plan.albums.count(album => not album.missing.is_empty()).with_noun("release is", "releases are")
  "{tracks} in {releases}. {incomplete} incomplete."
}
