// Where a track belongs, if that isn't with the album that it lies beside.
import ./album_title { DiscMark, Edition }
import ./folder_hints { keeps_tags }
import ./spelling { Name }
import ./track { Track }

// The home of the track's own album, and what would be filled in for the track if it lay there.
pub data Destination { home: Text, album: Name, edition: Edition, disc: DiscMark? }

// A disc that's sure comes from that track's own tags, and says nothing of its neighbors.
pub fn Destination.beside(other: Track) -> Destination {
  disc = DiscMark { number: other.disc, total: other.disc_total }
  Destination {
    home: other.home,
    album: other.album,
    edition: other.edition,
    disc: if other.is_disc_sure { none } else { disc },
  }
}

// Returns the track as it would be there. It has to come without what its own folder said.
pub fn Destination.receive(self, tagged: Track) -> Track {
  claim keeps_tags(result, tagged)

  var track = Track { ..tagged, home: @home }
  if tagged.album.key.is_empty() { track.album = @album }
  if tagged.edition.key.is_empty() { track.edition = @edition }
  if not tagged.is_disc_sure and @disc is some(disc) {
    track.disc = disc.number
    track.disc_total = disc.total
  }

  track
}
