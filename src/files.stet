// Paths as text, relative to the heap or the shelf, whose own path is "".

pub table Kind | extensions: Str {
  music        | "mp3 flac m4a m4b m4p mp4 aac alac ogg oga opus spx wav w64 aif aiff aifc caf wma ape wv mpc mka tta tak shn dsf dff ac3 dts mp2"
  picture      | "jpg jpeg png gif webp bmp tif tiff avif heic"
  lyrics       | "lrc elrc txt srt ttml"
}

pub fn kind_of(path: Str) -> Kind? {
  if name_of(path).starts_with("._") { return none }  // macOS keeps a file's attributes in these.
  extension = extension_of(path)
  try Kind.all.first_where(kind => kind.extensions.words().any(known => known == extension))
}

pub fn folder_of(path: Str) -> Str {
  if path.cut_last('/') is (folder, some(_)) { folder } else { "" }
}

pub fn name_of(path: Str) -> Str { path.cut_last('/').1 else path }

pub fn stem_of(path: Str) -> Str { name_of(path).cut_last('.').0 }

// Takes off an ending such as " (2)".
pub fn without_copy_number(stem: Str) -> Str {
  (bare, some(mark)) = stem.cut_last_text(" (") else return stem
  if mark.strip_suffix(")") is some(number) and number.parse_digits(10) is not none {
    bare
  } else {
    stem
  }
}

// Returns it in lower case, and without the dot.
pub fn extension_of(path: Str) -> Text { (name_of(path).cut_last('.').1 else "").lower_ascii() }

pub fn join(folder: Str, name: Str) -> Text {
  if folder.is_empty() { name } else { "{folder}/{name}" }
}

// A remembered file is one of an album in the shelf's record. Among the heap's files, it goes by a
// slash and its path on the shelf.
pub fn remembered_path(on_shelf: Str) -> Text { "/{on_shelf}" }

// Undoes `remembered_path`, and returns none for a file of the heap.
pub fn shelf_path(path: Str) -> Str? { path.strip_prefix("/") }

pub fn is_remembered(path: Str) -> Bool { path.starts_with("/") }

expect folder_of("a/b.c/d.e.MP3") == "a/b.c" and folder_of("d.mp3") == ""
expect stem_of("a/b.c/d.e.MP3") == "d.e" and extension_of("a/b.c/d.e.MP3") == "mp3"
expect stem_of("b.c/d") == "d" and extension_of("b.c/d") == ""
expect kind_of("a/b.FLAC") == :music and kind_of("a/._b.flac") == none and kind_of("mp3") == none
