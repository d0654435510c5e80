# Reviews

## 2027-01-07, of commit 4951cdf
Tried, on the built program:
- 8,000 generated heaps, in one or two batches, with and without `--complete`, each previewed again and its shelf sorted onto itself. No panic, and every lyrics file stayed with its track.
- Late tracks for editions, copies, namesakes and sets; tracks put in by hand; a shelf reached through a link; a record cut short; a heap inside a heap.
- Quotes and line breaks in the export, names that are very long or not UTF-8, and the largest track numbers.
- 25 kills of `--complete --move` to another disk, 10 of them in mid-move. Each was finished with no file lost or doubled.
- Thousands of tracks with one album title, and a late batch for 750 of 1,500 remembered "Greatest Hits". None took over 3 s.

No lost file was found.

### Bugs, worst first
Each export has the header `path,artist,album,title,track,year`, unless another is shown.

**1. Late tracks for two copies of an album go to the wrong copy, or to neither, if they arrive side by side.**
Shelve Bo's Tides (2001, tracks `n/4`) twice: tracks 1-2 as MP3 and 1-3 as FLAC. Then move this batch, which lies loose at the top of its heap:

    3.mp3,Bo,Tides,Song 3,3/4,2001
    4.flac,Bo,Tides,Song 4,4/4,2001

- Right: `4.flac` completes the FLAC copy, and the MP3 copy gains track 3 and still misses 4. NOTES.md says that a track that fits several remembered albums goes to the likeliest. That's what happens if `4.flac` comes alone, or each file has a folder of its own.
- Seen: both go into `Bo/Tides (2001) [MP3]`, which is called complete, and `--missing` says that the FLAC copy still lacks track 4.
- If the MP3 copy had tracks 1, 2 and 4, so that each new track fills just one gap, neither joins. They make a third album, `Tides (2001) [2]`, and all three are incomplete. With `--complete` both wait, though tracks for a remembered album are to go ahead.

**2. A late track of the ordinary edition is shelved in another edition.**
Shelve Bo's `Tides` (1967, tracks 1, 2, 4 and 5 of 5) and `Tides (Mono)` (1967, tracks 1-2 of 5). Then move:

    x/3.mp3,Bo,Tides,Song 3,3/5,1967
    x/4.mp3,Bo,Tides (Mono),Song 4,4/5,1967
    x/5.mp3,Bo,Tides (Mono),Song 5,5/5,1967

- Right: `3.mp3` fills the one gap of `Tides`, whose title it has, and the mono edition still misses track 3. SPEC.md says that competing editions stay separate.
- Seen: all three go to `Tides (1967) [Mono]`, which is called complete, and `Tides (1967)` still misses track 3.
- If the mono edition has its track 3 already, all three go to a new `Tides (1967) [Mono] [2]`, and neither album gains a track.
- NOTES.md does let a track take its edition from two thirds of its folder, if its number is free there. But here the shelf shows where it belongs, and README.md doesn't list this among the wrong guesses.

**3. Unrelated pictures and text files are moved onto the shelf, if an album's title is part of a word in a folder's name.**
The heap has `Downloads/passport.jpg`, `Downloads/passwords.txt`, `Downloads/Scans/2024/tax.png` and:

    Downloads/rip/1.mp3,Metallica,Load,Song 1,1/2,1996
    Downloads/rip/2.mp3,Metallica,Load,Song 2,2/2,1996

- Right: the three files stay, as they do if the album is called Tides. By NOTES.md, the folder above counts only if it has the album's title, and "Downloads" isn't named for Load.
- Seen: all three are moved to `Metallica/Load (1996)/`. The album `So` does the same in a folder `Unsorted`.

**4. A well-formed export is misread if a line in a quoted cell ends like a music file's name.**
The heap has `a.mp3` and `b.mp3`:

    path,comment,artist,album,title,track
    a.mp3,"Ripped from
    old.mp3
    by me",Bo,Tides,Ebb,1/2
    b.mp3,,Bo,Tides,"Say ""Hi""",2/2

- Right: one whole album, since unknown columns are ignored. No reading of the quotes finds rows for more of the heap's files than the ordinary one does.
- Seen: `a.mp3` stays, as "nothing says which album it's from", track 1 is called missing, and the other row keeps its quotes, to give `02 'Say ''Hi'''.mp3`.

**5. A row is given to the wrong file, if the heap has a folder with the heap's own name.**
HEAP is `heap`, and has `01.mp3`, `02.mp3` and `heap/01.mp3`. The paths begin with HEAP, as README.md allows:

    heap/01.mp3,Bo,Tides,Ebb,1/2
    heap/02.mp3,Bo,Tides,Flow,2/2

- Right: `01.mp3` and `02.mp3` are the album, since only that reading fits both rows.
- Seen: the inner `heap/01.mp3` is to be shelved as `01 Ebb.mp3`, and `01.mp3` stays, with "no row".
- With a row for the inner file too, as `heap/heap/01.mp3`, neither is shelved: one has "no row", and the other "different rows".

**6. A track that's put in by hand isn't always "shelved apart", as README.md says it is.**
Shelve Tides as `01 Ebb.mp3` and `02 Flow.mp3`. Put `01 Ebb.flac` in its folder, export that file alone, and sort the shelf onto itself with `--move`.

- Right, by README.md: it goes to a folder of its own.
- Seen: it's "(in place)", so the folder keeps two files for track 1, and `--missing` counts two tracks. NOTES.md lets a track that has its name already stay, so the two pages disagree.

### Known gaps that could hurt, for the owner to decide
Each was seen, and README.md or NOTES.md allows it.
- With `--complete`, a compilation's track 1 with no total counts as whole, even with a compilation tag. It's filed under its one artist, which is what the option is meant to prevent.
- With `--complete`, a whole album can wait for good. A set numbered 101, 102, 201, 202 "misses tracks 1-100" if another artist's album in the heap has its title. An album tagged disc `1/1` in a folder `CD 2` "misses disc 1". A set numbered straight through, with each disc's own total, misses the start of disc 2.
- Where shelf and heap overlap, a late track waits if its album's rows are exported too. That's the open question in NOTES.md.
- If two artists' albums share a title, a year and a total, a track of one that lies with the other is taken for a guest. The wrong album is then called complete, and `--complete` shelves it. Late tracks for both that arrive in one folder all go to one album.
- A lone track 1 on the shelf, with no year or total, takes in tracks 2-5 of another artist's album with its title. They're all filed under the first artist.
- A batch that repeats one shelved track joins nothing. With tracks 1-2 of 4 shelved, a batch of 2-4 becomes `[2]`, and both stay incomplete.
- A cover that has no clear owner, in a folder with a whole album and a waiting one, goes to the waiting one in the next run.
- `--missing` gives no warning when an artist's folder has become a link: its albums just aren't counted. An emptied file still counts as present.
- If only a folder's name said `Disc 1 of 2`, sorting the shelf onto itself calls disc 1 a whole album.
