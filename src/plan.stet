// Decides where on the shelf every file goes. Nothing here touches the disk.
import ./companions { Finder }
import ./export { Row }
import ./files
import ./folder_hints
import ./grouping
import ./inventory { Inventory, Leftover }
import ./missing { Missing }
import ./naming { Label, safe_name }
import ./release { Release }
import ./space { Placement, Space }

pub data Album {
  folder: Text,
  label: Label,
  missing: Missing,
  unnumbered_count: Int,
  tracks: List<Placement>,
  extras: List<Placement> = [],  // Its pictures and lyrics.
}

// `kept` has the pictures and lyrics that are only copied, since music that stays needs them too.
pub data Plan {
  albums: List<Album>,
  kept: Set<Text> = Set(),
  leftovers: List<Leftover>,
  absent: List<Row>,
}

pub fn Plan.make(inventory: Inventory, take space: Space) -> Plan {
  tracks = folder_hints.apply(inventory.tracks)
  var leftovers = copy inventory.leftovers
  for track in tracks {
    if track.album.is_empty() {
      leftovers.push(Leftover { path: track.path, reason: :no_album })
    }
  }

  // Of releases that want the same folder, the fullest gets it.
  var releases = grouping.releases(tracks.filter(track => not track.album.is_empty()))
  releases.sort_by(release => -release.tracks.size)
  labels = with_uniform_artists(releases.map(release => Label.of(release)))

  var free = space, albums = List<Album>()
  for at, release in releases { albums.push(shelve(release, labels[at], edit free)) }

  unshelved = leftovers.map(left => left.path).filter(path => files.kind_of(path) == :music)
  var plan = Plan { albums, leftovers, absent: inventory.absent }
  plan.add_extras(inventory.extras, Finder.new(releases, labels, unshelved), edit free)

  plan.albums.sort_by(album => (album.label.artist.key[..], album.folder[..]))
  plan.leftovers.sort_by(left => left.path[..])
  plan
}

// The albums have to be in the order of the finder's releases.
fn Plan.add_extras(edit self, extras: [Text], finder: Finder, edit space: Space) {
  var new_stems = Map<Text, (Size, Text)>()
  for at, album in @albums {
    for track in album.tracks { new_stems[track.from] = (at, files.stem_of(track.to)) }
  }

  // Those of tracks get their names first, since a player finds them only by those names.
  var found = extras.map(path => (path, finder.companion(path)))
  found.sort_by(((_, companion)) => companion.owners.first() is some(:release(_)))
  for (path, companion) in found {
    if companion.owners.is_empty() {
      @leftovers.push(Leftover { path, reason: :no_owner })
    } else if companion.is_still_needed {
      @kept.add(path)
    }

    for owner in companion.owners {
      (at, stem, ending) = match owner {
        :track(track, ending) => (new_stems[track].0, new_stems[track].1, ending)
        :release(at) => (at, safe_name(files.stem_of(path)), ".{files.extension_of(path)}")
      }

      @albums[at].extras.push(space.give_file(path, @albums[at].folder, stem, ending))
    }
  }
}

// Spells each artist as most of their albums do.
fn with_uniform_artists(labels: [Label]) -> List<Label> {
  spellings = labels.map(label => label.artist).group_by(artist => artist.key)
  usual = Map.of_pairs(spellings.map((key, names) => (key, naming.usual_name(names))))
  labels.map(label => Label { ..label, artist: usual[label.artist.key] })
}

fn shelve(release: Release, label: Label, edit space: Space) -> Album {
  tracks = release.in_order()
  wanted = "{space.artist_folder(safe_name(label.artist.text))}/{label.folder_name()}"
  folder = space.give_folder(wanted, label.format, Set.of(tracks.map(track => track.path)))
  Album {
    folder,
    label,
    missing: Missing.of(release),
    unnumbered_count: tracks.count(track => track.number is none),
    tracks: tracks.map(
      track => space.give_file(track.path, folder, label.stem_for(track), ".{track.format}")
    ),
  }
}
