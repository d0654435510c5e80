// Takes "Bonus Disc" for the edition of a whole set, where its first disc has those words too.
import ./album_title { Edition }
import ./folder_hints
import ./group { Group, compare }
import ./grouping
import ./spelling { Name }
import ./titles
import ./track { Track, times_in }

pub fn match_editions(take tracks: List<Track>) -> List<Track> {
  claim every path: Text { times_in(result, path) == times_in(old tracks, path) }

  if not (tracks.any(is_on_bonus_disc) and tracks.any(announces_bonus_disc)) { return tracks }

  hinted = folder_hints.apply(tracks).filter(track => not track.album.is_empty())
  tracks_in_home = grouping.count_by_home(hinted)
  var sets = Map<Text, (Name, Edition)>()

  // The words may be part of a first disc's title, as in "Tides + Bonus CD".
  for same_title in titles.gather_indexes(hinted.map(track => track.with_bonus_as(:disc))) {
    namesakes = same_title.map(at => hinted[at])
    if not (namesakes.any(is_on_bonus_disc) and namesakes.any(announces_bonus_disc)) { continue }

    // A bonus disc that's remembered with other discs has found its set.
    remembered_sets = Set.of(
      namesakes
        .filter(track => track.is_remembered() and not is_on_bonus_disc(track))
        .map(track => track.home)
    )
    others =
      namesakes.filter(track => not is_on_bonus_disc(track) or remembered_sets.has(track.home))
    albums = grouping.group_namesakes(others, tracks_in_home)
    worded = namesakes
      .filter(track => is_on_bonus_disc(track) and not remembered_sets.has(track.home))
      .map(track => track.with_bonus_as(:edition))
    for disc in grouping.group_namesakes(worded, tracks_in_home) {
      first = first_disc_for(disc, albums) else continue
      if not announces_bonus_disc(first) { continue }
      for _, track in disc.release.tracks { sets[track.path] = (first.album, first.edition) }
    }
  }

  tracks.map(track => {
    if sets.get(track.path) is some((album, edition)) {
      Track { ..track, album, edition }
    } else {
      track
    }
  })
}

fn is_on_bonus_disc(track: Track) -> Bool {
  track.written.bonus is not none and (track.written.disc_tag else 1) > 1
}

fn announces_bonus_disc(track: Track) -> Bool {
  track.written.bonus is not none and track.disc == 1 and not is_on_bonus_disc(track)
}

// Returns a track from disc 1 of the album that the bonus disc most likely came with.
fn first_disc_for(disc: Group, albums: [Group]) -> Track? {
  sample = disc.release.tracks.value_at(0)
  edition = sample.with_bonus_as(:disc).edition.key
  ranked = albums.filter_map(album => {
    first = try album.release.in_order().first_where(track => track.disc == 1)
    is_beside = disc.homes.any(home => not home.is_empty() and album.homes.has(home))
    if not may_be_one_set(album, disc, is_beside) { return none }
    if first.with_bonus_as(:disc).edition.key != edition { return none }

    // With no disc tag, it may be only another copy of the bonus disc.
    is_marked = first.is_disc_sure or first.written.disc_tag is not none
    is_worded_alike = is_marked and first.edition.key == sample.edition.key
    is_own = album.is_by_same_artist(disc)
    some(((is_own, is_beside, is_worded_alike, not announces_bonus_disc(first)), copy first))
  })

  (try ranked.max_by(entry => entry.0)).1
}

fn may_be_one_set(album: Group, disc: Group, is_beside: Bool) -> Bool {
  if disc.release.tracks.any((slot, _) => album.release.tracks.has(slot)) { return false }
  is_beside
    or (album.is_by_same_artist(disc) and album.is_consistent_with(disc))
    or (compare(album.years, disc.years) == :agrees and album.lacks_discs_of(disc))
}
