// Fills in what the tags leave out, from the folders that the tracks are in.
import ./album_title { AlbumTitle, split_disc, without_bonus_disc }
import ./common { commonest, is_two_thirds }
import ./files
import ./spelling
import ./strangers
import ./track { Track, times_in }

pub spec fn are_same_files(a: [Track], b: [Track]) -> Bool {
  every path: Text { times_in(a, path) == times_in(b, path) }
}

// Whether it's the same file, with the number and any sure disc, album and edition that were read.
pub spec fn keeps_tags(hinted: Track, tagged: Track) -> Bool {
  hinted.path == tagged.path
    and hinted.number == tagged.number
    and hinted.position == tagged.position
    and hinted.track_total == tagged.track_total
    and hinted.is_disc_sure == tagged.is_disc_sure
    and (not tagged.is_disc_sure
      or (hinted.disc == tagged.disc and hinted.disc_total == tagged.disc_total))
    and (tagged.album.key.is_empty() or hinted.album.key == tagged.album.key)
    and (tagged.edition.key.is_empty() or hinted.edition.key == tagged.edition.key)
}

pub spec fn all_keep_tags(hinted: [Track], tagged: [Track]) -> Bool {
  every track in hinted {
    any original in tagged { keeps_tags(track, original) }
  }
}

spec fn keep_tags_in_order(hinted: [Track], tagged: [Track]) -> Bool {
  hinted.size == tagged.size and every at, track in hinted { keeps_tags(track, tagged[at]) }
}

pub fn apply(tracks: [Track]) -> List<Track> {
  claim every path: Text { times_in(result, path) == times_in(tracks, path) }
  claim all_keep_tags(result, tracks)

  var with_discs = List<Track>()
  by_folder = tracks.group_by(track => track.home)
  for folder, in_folder in by_folder {
    invariant every path: Text {
      times_in(with_discs, path)
        == tracks.count(track => track.path == path and not _rest.has(track.home))
    }

    invariant all_keep_tags(with_discs, tracks)

    with_discs.append(
      if files.is_remembered(folder) {
        in_folder
      } else {
        with_bonus_disc(folder, with_disc_from_name(folder, in_folder))
      }
    )
  }

  var hinted = List<Track>()
  by_home = with_discs.group_by(track => track.home)
  for home, in_home in by_home {
    invariant every path: Text {
      times_in(hinted, path)
        == with_discs.count(track => track.path == path and not _rest.has(track.home))
    }

    invariant all_keep_tags(hinted, tracks)

    says_nothing = home.is_empty() or files.is_remembered(home)
    hinted.append(if says_nothing { in_home } else { with_album_from_folder(home, in_home) })
  }

  hinted
}

// A folder such as "CD2" or "Tides (Disc 2)" is a disc of the album that has two thirds of it. The
// copy of a backup disc, which holds a mixture of albums, has none.
fn with_disc_from_name(folder: Str, take tracks: List<Track>) -> List<Track> {
  claim are_same_files(result, old tracks) and keep_tags_in_order(result, old tracks)

  (rest, some(disc)) = split_disc(files.name_of(folder)) else return tracks
  titles = tracks.map(track => track.album).filter(album => not album.is_empty())
  usual = spelling.corrections(titles)
  keys = titles.map(title => usual[title.key].key)
  main_key = commonest(keys)
  if not is_two_thirds(keys.count(key => key == main_key), keys.size) { return tracks }

  var in_set = tracks
  for edit track in in_set {
    if not track.album.is_empty() and usual[track.album.key].key != main_key { continue }
    track.home = set_folder(folder, rest)
    if not track.is_disc_sure {
      track.disc = disc.number
      track.disc_total = disc.total
    }
  }

  in_set
}

// A folder such as "Tides (Bonus Disc)" is a disc's too, for the tracks that are tagged disc 2 or
// more. But if the set's first disc is in it, those words are the whole set's edition.
fn with_bonus_disc(folder: Str, take tracks: List<Track>) -> List<Track> {
  claim are_same_files(result, old tracks) and keep_tags_in_order(result, old tracks)

  name = without_bonus_disc(files.name_of(folder)) else return tracks
  untagged = tracks.count(track => track.written.disc_tag is none)
  if tracks.any(track => track.written.disc_tag == 1) or is_two_thirds(untagged, tracks.size) {
    return tracks
  }

  var in_set = tracks
  for edit track in in_set {
    if track.written.disc_tag is not none { track.home = set_folder(folder, split_disc(name).0) }
  }

  in_set
}

// `rest` is what's left of the name of a disc's folder, without the words for the disc.
fn set_folder(folder: Str, rest: Str) -> Text {
  parent = files.folder_of(folder)
  if rest.is_empty() { parent } else { files.join(parent, rest) }
}

// Whether the name, like "CD2", is only that of a disc.
pub fn is_bare_disc(name: Str) -> Bool {
  split_disc(name) is ("", some(_)) or without_bonus_disc(name) == ""
}

fn with_album_from_folder(home: Str, take tracks: List<Track>) -> List<Track> {
  claim are_same_files(result, old tracks) and keep_tags_in_order(result, old tracks)

  named = AlbumTitle.read(files.name_of(home))
  var hinted = tracks
  is_untitled_album = looks_like_one_album(hinted)
  unrelated = strangers.find(hinted)

  // The neighbors' tags come first, since the folder may have other words for their edition.
  fill_gaps(edit hinted, unrelated)
  for edit track in hinted {
    if is_untitled_album { track.album = named.name }
    if track.edition.key.is_empty() and names_edition_of(named, track) {
      track.edition = named.edition
    }
  }

  fill_gaps(edit hinted, unrelated)
  hinted
}

// `named` is what a folder's name says.
pub fn names_edition_of(named: AlbumTitle, track: Track) -> Bool {
  not (named.edition.key.is_empty() or track.album.is_empty())
    and named.name.key.contains(track.album.key)
}

// Whether tracks that have no album tag are by one artist, and numbered as an album's would be.
fn looks_like_one_album(tracks: [Track]) -> Bool {
  tracks.size > 1
    and tracks.all(track => track.album.is_empty() and track.is_numbered())
    and Set.of(tracks.map(track => track.slot())).size == tracks.size
    and Set.of(tracks.map(track => track.owner().front_names().last()?.key else "")).size == 1
}

// Where most of a folder is one edition of one album, a track that lacks only the album or the
// edition in its tags is taken to be on it, if its number is free there.
fn fill_gaps(edit tracks: List<Track>, unrelated: Set<Text>) {
  claim are_same_files(tracks, old tracks) and keep_tags_in_order(tracks, old tracks)

  usual = commonest(tracks.map(track => (track.album.key, track.edition.key))) else return
  members = tracks.filter(track => (track.album.key, track.edition.key) == usual)
  if usual.0.is_empty() or not is_two_thirds(members.size, tracks.size) { return }

  var taken = Set.of(members.map(track => track.slot()))
  totals = Set.of(members.filter_map(track => track.track_total))
  has_sides = members.any(track => track.position is not none)
  for edit track in tracks {
    lacks_only_tag =
      track.edition.key.is_empty() and (track.album.is_empty() or track.album.key == usual.0)
    has_other_total =
      track.track_total is some(total) and not totals.is_empty() and not totals.has(total)
    fits = (track.number is not none or (has_sides and track.position is not none))
      and not has_other_total
      and not unrelated.has(track.path)
    if lacks_only_tag and fits and taken.add(track.slot()) {
      track.album = members[0].album
      track.edition = members[0].edition
    }
  }
}
