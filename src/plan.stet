// Decides where on the shelf every file goes. Nothing here touches the disk.
import ./export { Row }
import ./folder_hints
import ./grouping
import ./inventory { Inventory, Leftover }
import ./missing { Missing }
import ./naming { Label, safe_name }
import ./release { Release }
import ./space { Space }

// `from` is relative to the heap, and `to` to the shelf.
pub data Placement { from: Text, to: Text }

pub data Album {
  folder: Text,
  label: Label,
  missing: Missing,
  unnumbered_count: Int,
  tracks: List<Placement>,
}

pub data Plan { albums: List<Album>, leftovers: List<Leftover>, absent: List<Row> }

pub fn Plan.make(inventory: Inventory, take space: Space) -> Plan {
  tracks = folder_hints.apply(inventory.tracks)
  var leftovers = copy inventory.leftovers
  for track in tracks {
    if track.album.is_empty() {
      leftovers.push(Leftover { path: track.path, reason: :no_album })
    }
  }

  // Of releases that want the same folder, the fullest gets it.
  var releases = grouping.releases(tracks.filter(track => not track.album.is_empty()))
  releases.sort_by(release => -release.tracks.size)
  labels = with_uniform_artists(releases.map(release => Label.of(release)))

  var free = space, albums = List<Album>()
  for at, release in releases { albums.push(shelve(release, labels[at], edit free)) }

  albums.sort_by(album => (album.label.artist.key[..], album.folder[..]))
  leftovers.sort_by(left => left.path[..])
  Plan { albums, leftovers, absent: inventory.absent }
}

// Spells each artist as most of their albums do.
fn with_uniform_artists(labels: [Label]) -> List<Label> {
  spellings = labels.map(label => label.artist).group_by(artist => artist.key)
  usual = Map.of_pairs(spellings.map((key, names) => (key, naming.usual_name(names))))
  labels.map(label => Label { ..label, artist: usual[label.artist.key] })
}

fn shelve(release: Release, label: Label, edit space: Space) -> Album {
  tracks = release.in_order()
  wanted = "{space.artist_folder(safe_name(label.artist.text))}/{label.folder_name()}"
  folder = space.give_folder(wanted, label.format, Set.of(tracks.map(track => track.path)))
  Album {
    folder,
    label,
    missing: Missing.of(release),
    unnumbered_count: tracks.count(track => track.number is none),
    tracks: tracks.map(track => Placement {
      from: track.path,
      to: space.give_file(track.path, "{folder}/{label.stem_for(track)}", ".{track.format}"),
    }),
  }
}
