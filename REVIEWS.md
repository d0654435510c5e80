# Reviews

Bugs 2, 7, 8, 9, 10 and 13 have since been fixed, but for the new cover in 7 and the catalog number in 9. The others stand.

## 2027-01-07, of commit 4951cdf
Tried, on the built program:
- 8,000 generated heaps, in one or two batches, with and without `--complete`, each previewed again and its shelf sorted onto itself. No panic, and every lyrics file stayed with its track.
- Late tracks for editions, copies, namesakes and sets; tracks put in by hand; a shelf reached through a link; a record cut short; a heap inside a heap.
- Quotes and line breaks in the export, names that are very long or not UTF-8, and the largest track numbers.
- 25 kills of `--complete --move` to another disk, 10 of them in mid-move. Each was finished with no file lost or doubled.
- Thousands of tracks with one album title, and a late batch for 750 of 1,500 remembered "Greatest Hits". None took over 3 s.

No lost file was found.

### Bugs, worst first
Each export has the header `path,artist,album,title,track,year`, unless another is shown.

**1. Late tracks for two copies of an album go to the wrong copy, or to neither, if they arrive side by side.**
Shelve Bo's Tides (2001, tracks `n/4`) twice: tracks 1-2 as MP3 and 1-3 as FLAC. Then move this batch, which lies loose at the top of its heap:

    3.mp3,Bo,Tides,Song 3,3/4,2001
    4.flac,Bo,Tides,Song 4,4/4,2001

- Right: `4.flac` completes the FLAC copy, and the MP3 copy gains track 3 and still misses 4. NOTES.md says that a track that fits several remembered albums goes to the likeliest. That's what happens if `4.flac` comes alone, or each file has a folder of its own.
- Seen: both go into `Bo/Tides (2001) [MP3]`, which is called complete, and `--missing` says that the FLAC copy still lacks track 4.
- If the MP3 copy had tracks 1, 2 and 4, so that each new track fills just one gap, neither joins. They make a third album, `Tides (2001) [2]`, and all three are incomplete. With `--complete` both wait, though tracks for a remembered album are to go ahead.

**2. A late track of the ordinary edition is shelved in another edition.**
Shelve Bo's `Tides` (1967, tracks 1, 2, 4 and 5 of 5) and `Tides (Mono)` (1967, tracks 1-2 of 5). Then move:

    x/3.mp3,Bo,Tides,Song 3,3/5,1967
    x/4.mp3,Bo,Tides (Mono),Song 4,4/5,1967
    x/5.mp3,Bo,Tides (Mono),Song 5,5/5,1967

- Right: `3.mp3` fills the one gap of `Tides`, whose title it has, and the mono edition still misses track 3. SPEC.md says that competing editions stay separate.
- Seen: all three go to `Tides (1967) [Mono]`, which is called complete, and `Tides (1967)` still misses track 3.
- If the mono edition has its track 3 already, all three go to a new `Tides (1967) [Mono] [2]`, and neither album gains a track.
- NOTES.md does let a track take its edition from two thirds of its folder, if its number is free there. But here the shelf shows where it belongs, and README.md doesn't list this among the wrong guesses.

**3. Unrelated pictures and text files are moved onto the shelf, if an album's title is part of a word in a folder's name.**
The heap has `Downloads/passport.jpg`, `Downloads/passwords.txt`, `Downloads/Scans/2024/tax.png` and:

    Downloads/rip/1.mp3,Metallica,Load,Song 1,1/2,1996
    Downloads/rip/2.mp3,Metallica,Load,Song 2,2/2,1996

- Right: the three files stay, as they do if the album is called Tides. By NOTES.md, the folder above counts only if it has the album's title, and "Downloads" isn't named for Load.
- Seen: all three are moved to `Metallica/Load (1996)/`. The album `So` does the same in a folder `Unsorted`.

**4. A well-formed export is misread if a line in a quoted cell ends like a music file's name.**
The heap has `a.mp3` and `b.mp3`:

    path,comment,artist,album,title,track
    a.mp3,"Ripped from
    old.mp3
    by me",Bo,Tides,Ebb,1/2
    b.mp3,,Bo,Tides,"Say ""Hi""",2/2

- Right: one whole album, since unknown columns are ignored. No reading of the quotes finds rows for more of the heap's files than the ordinary one does.
- Seen: `a.mp3` stays, as "nothing says which album it's from", track 1 is called missing, and the other row keeps its quotes, to give `02 'Say ''Hi'''.mp3`.

**5. A row is given to the wrong file, if the heap has a folder with the heap's own name.**
HEAP is `heap`, and has `01.mp3`, `02.mp3` and `heap/01.mp3`. The paths begin with HEAP, as README.md allows:

    heap/01.mp3,Bo,Tides,Ebb,1/2
    heap/02.mp3,Bo,Tides,Flow,2/2

- Right: `01.mp3` and `02.mp3` are the album, since only that reading fits both rows.
- Seen: the inner `heap/01.mp3` is to be shelved as `01 Ebb.mp3`, and `01.mp3` stays, with "no row".
- With a row for the inner file too, as `heap/heap/01.mp3`, neither is shelved: one has "no row", and the other "different rows".

**6. A track that's put in by hand isn't always "shelved apart", as README.md says it is.**
Shelve Tides as `01 Ebb.mp3` and `02 Flow.mp3`. Put `01 Ebb.flac` in its folder, export that file alone, and sort the shelf onto itself with `--move`.

- Right, by README.md: it goes to a folder of its own.
- Seen: it's "(in place)", so the folder keeps two files for track 1, and `--missing` counts two tracks. NOTES.md lets a track that has its name already stay, so the two pages disagree.

### Known gaps that could hurt, for the owner to decide
Each was seen, and README.md or NOTES.md allows it.
- With `--complete`, a compilation's track 1 with no total counts as whole, even with a compilation tag. It's filed under its one artist, which is what the option is meant to prevent.
- With `--complete`, a whole album can wait for good. A set numbered 101, 102, 201, 202 "misses tracks 1-100" if another artist's album in the heap has its title. An album tagged disc `1/1` in a folder `CD 2` "misses disc 1". A set numbered straight through, with each disc's own total, misses the start of disc 2.
- Where shelf and heap overlap, a late track waits if its album's rows are exported too. That's the open question in NOTES.md.
- If two artists' albums share a title, a year and a total, a track of one that lies with the other is taken for a guest. The wrong album is then called complete, and `--complete` shelves it. Late tracks for both that arrive in one folder all go to one album.
- A lone track 1 on the shelf, with no year or total, takes in tracks 2-5 of another artist's album with its title. They're all filed under the first artist.
- A batch that repeats one shelved track joins nothing. With tracks 1-2 of 4 shelved, a batch of 2-4 becomes `[2]`, and both stay incomplete.
- A cover that has no clear owner, in a folder with a whole album and a waiting one, goes to the waiting one in the next run.
- `--missing` gives no warning when an artist's folder has become a link: its albums just aren't counted. An emptied file still counts as present.
- If only a folder's name said `Disc 1 of 2`, sorting the shelf onto itself calls disc 1 a whole album.

## 2027-01-07, a second look, at commit eb44440
The code is as it was above, so those six bugs stand, and aren't repeated. Tried, on the built program:
- 6,000 generated heaps of two releases with one title, compared with the true answer: albums, sets, guests and compilations, in their own folders, loose, in piles, or filed by track artist.
- Names that real rips and tags have, bands with a comma or a slash, titles that are only signs, Japanese, Hindi, Thai and Korean names, stray quotes in tab- and bar-separated exports, and an export from a pipe.
- Folders that are closed or read-only, on the heap and the shelf; a heap inside the shelf; a file that grows during a move; and a new file that arrives during an unfinished one.
- 100,000 tracks, tidy or loose (5 s), 40,000 singles (8 s), and 6,000 to 10,000 tracks with one title (15 s at most).

No lost file or panic was found. A disk that ignores case still hasn't been tried.

### Bugs, worst first
They're numbered on from those above, and have the same header.

**7. A file that's still being written leaves a cut-short copy on the shelf, and the move can't be finished.**
Put SHELF on another disk. Make `a/2.mp3` 30 MB, and append 4 KB to it each millisecond, as a download would, while this is moved with `--complete --move`:

    a/1.mp3,Bo,Tides,Ebb,1/2,2001
    a/2.mp3,Bo,Tides,Flow,2/2,2001

- Right: once the writing has stopped, the same command finishes the move, as README.md and the message both promise. Part of a file never counts as the track.
- Seen: the run exits with 1, as "`02 Flow.mp3`: it already exists", and so does the next. That file is the program's own copy, 1.2 MB short, and nothing says so.
- After giving the move up, as the message offers, `--missing` calls the album complete. The next move shelves the whole file in `Tides (2001) [2]`, where it looks like a spare that can be deleted.
- A move gets stuck in the same way on one disk, if a new `a/cover.jpg` arrives while it's unfinished, after the old one was moved.

**8. Two compilations with one title swap tracks, if an artist is on both.**

    mix/2004-s1.mp3,Ada,Summer Mix,Song 2004 1,1/3,2004
    mix/2004-s2.mp3,Bo,Summer Mix,Song 2004 2,2/3,2004
    mix/2004-s3.mp3,Cy,Summer Mix,Song 2004 3,3/3,2004
    mix/2005-s1.mp3,Di,Summer Mix,Song 2005 1,1/3,2005
    mix/2005-s2.mp3,Ed,Summer Mix,Song 2005 2,2/3,2005
    mix/2005-s3.mp3,Ada,Summer Mix,Song 2005 3,3/3,2005

- Right: two whole compilations, one for each year, by NOTES.md's rule 4. That's what comes out if the files lie at the top of the heap.
- Seen: Ada's 2005 track goes to the 2004 release, and Cy's 2004 track to the 2005 one. Both are called complete, and the first is filed as `Ada/Summer Mix (2004)`.
- It's the same if each file is in `ARTIST/Summer Mix/`, and with a compilation tag on every row. An album artist of Various Artists prevents it.

**9. `[CD V0]` in a folder's name is taken for disc 5.**
V0 and V2 are MP3 quality settings, and rips are often named with them.

    Tides [CD V0]/1.mp3,Bo,Tides,Ebb,1/2,2001
    Tides [CD V0]/2.mp3,Bo,Tides,Flow,2/2,2001

- Right: one whole album of one disc.
- Seen: "5 discs", `5-01 Ebb.mp3` and "MISSING discs 1-4", even with a disc tag of `1/1`. With `--complete` it waits for good.
- With a FLAC copy in `Tides [CD FLAC]`, the two copies become discs 1 and 5 of one album, though a second copy is to be shelved apart. Sorting the shelf onto itself doesn't undo that.
- `(CD - V2)` gives disc 5 too, `[CD 44.1kHz]` disc 44, and the catalog number `[WARP CD92]` disc 92.

**10. A tagged compilation is split, if one artist has three of its tracks.**
The header ends with `compilation`. Ten files lie at the top of the heap, with rows like `1.mp3,Bing,Christmas Hits,S1,1,2004,1`. Bing has tracks 1, 3 and 6, and seven other artists have one each.

- Right: one whole compilation. NOTES.md says that scattered tracks are one if a tag says so.
- Seen: `Bing/Christmas Hits (2004)` misses tracks 2 and 4-5, and `Various Artists/Christmas Hits (2004)` misses 1, 3 and 6.
- The title needn't be a common one. `Summer Mix` splits if it has only the first seven tracks. With all ten and totals of 10, it splits if it's filed by artist, and each artist's songs have a year of their own.

**11. A band is filed under the first word of its name, if guests are on over a quarter of its tracks.**

    a/1.mp3,"Earth, Wind & Fire",I Am,In the Stone,1/3,1979
    a/2.mp3,"Earth, Wind & Fire",I Am,Star,2/3,1979
    a/3.mp3,"Earth, Wind & Fire with The Emotions",I Am,Boogie Wonderland,3/3,1979

- Right: `Earth, Wind & Fire/I Am (1979)`. That joint credit is on every track, and NOTES.md takes one on three quarters for a band's name.
- Seen: `Earth/I Am (1979)`, though no tag names Earth alone. `AC/DC; Bo` likewise gives `AC`, and `Tyler, The Creator; Frank Ocean` gives `Tyler`. A guest after `feat.` does no harm.

**12. Unrelated files are moved from a folder whose name has a word such as "folder" or "back".**
The heap has `1.mp3,Bo,Tides,A,1/1,2001` at its top, with `New folder/passwords.txt` and `Misc/x.txt`.

- Right: both text files stay. "New folder" is no more like Scans or Lyrics than "Misc" is.
- Seen: `passwords.txt` is planned for `Bo/Tides (2001)/`. So are the cover and lyrics in a folder `Back in Black` beside an album's tracks, if its own music is absent or is an `.iso`.
- This isn't bug 3, as the album's title plays no part.

**13. Sorting the shelf onto itself stops an album with no album tag from being completed.**
Shelve `Tides/1 Ebb.mp3,Bo,,Ebb,1/3,2001` and `Tides/2 Flow.mp3,Bo,,Flow,2/3,2001`. Export the shelf and sort it onto itself with `--move`, which moves nothing. Then preview `3.mp3,Bo,Tides,Calm,3/3,2001`.

- Right: it completes `Bo/Tides (2001)`, as it does without the sort in between.
- Seen: it goes to `Tides (2001) [2]`, and both are incomplete.

**14. A title that begins with a number is taken for the track's number, if there's no track tag.**
A folder has `01-Intro.mp3`, `02-Encore.mp3` and `03-99 Problems.mp3`. Their rows give one artist and album, and the titles `Intro`, `Encore` and `99 Problems`.

- Right: tracks 1 to 3, since the title tag accounts for the 99.
- Seen: a set of "3 discs", with `3-99 99 Problems.mp3`, that misses disc 2 and tracks 1-98 of disc 3.

**15. Some titles are cut in the wrong place.**
- `Tides (Deluxe Edition [Remastered])` is shelved as `Tides) (2001) [Deluxe Edition [Remastered]`. Its title is Tides.
- `Arcs 20th Anniversary Edition` is shelved as `Arcs 20th (2001) [Anniversary Edition]`. Its title is Arcs.

### Known gaps that could hurt, for the owner to decide
Each was seen, and README.md or NOTES.md allows it.
- Under a common title with no totals, a guest does split an album that has no folder of its own. Hal's `Greatest Hits` misses track 2, and Wes's track 2 beside it, with the same year, is an album apart. SPEC.md makes no such exception.
- An edition after a disc counts as the disc's subtitle. So `Ink CD2 - Deluxe Edition` becomes disc 2 of the ordinary `Ink CD1`, and the deluxe disc 1 goes to `[2]`.
- A record with no total that lacks whole sides counts as whole. With only B1, B2 and D1, `--complete` lets it go ahead.
- If two thirds of the music at the top of the heap is one album, `Pictures/holiday.jpg` and `cover letter.txt` go with it.
- While an artist's folder on the shelf can't be read, `--missing` leaves their albums out with no warning, and a late disc goes to a second folder, `Bo_`.
- If two discs both have a `1.mp3`, then `Lyrics/CD1/1.lrc` and `Lyrics/CD2/1.lrc` become `1.lrc` and `1 (2).lrc`, and match no track.
