# Notes

## Open questions
There are none.

## Rules that must always hold
1. None of my files is lost or overwritten, even if a move is interrupted, and a cut-short copy never counts as the track.
2. Nothing changes until I ask for the move, and then files go where the preview says.
3. No album gets two files at the same disc and number or position.
4. Competing editions stay separate, and so do unrelated albums with the same title.
5. A guest artist never splits an album.
6. Cover pictures and lyrics follow the tracks they belong to.
7. The preview tells me which tracks an album is missing.
8. Exporting and sorting the shelf again moves nothing that the rules for strays, positions, numbers such as 203 and bonus discs put there.
9. A later batch never takes a file out of a shelved album's folder, and never merges two shelved albums.
10. Rules 3 and 4 count what was on the shelf already, so a folder with music that isn't remembered is never joined.
11. A move that's interrupted and then finished leaves the same shelf, remembered the same way, as one that wasn't.
12. No track of a waiting release is moved or renamed.
13. Where nothing waits, `--complete` makes no difference.

## Other rules
These are the rules that neither SPEC.md nor README.md gives. A *common title* is one that many unrelated albums share, such as Gold or Greatest Hits. An *album's own folder* is one below the top of the heap in which over two thirds of the tracks have its title.

### Reading the tags
- Quotes in the export are taken for part of the text if that finds rows for more music files.
- A number or a title that the tags leave out is taken from the file's name, as in `03 Title` or `2-03 Title`. A track tag such as `0` counts as no number.
- A track tag of one letter from A to Z and a number from 1 up is a position on a record, and outranks a number in the file's name. A name alone gives no position.
- Names are the same whatever their case, accents, punctuation or "The". A name of 5 letters may have one typo, and one of 12 two, but not in its first letter or in a number. Two titles are taken for one only if some of their tracks share a folder, an artist, or a year and a total. An artist's typos are corrected only among albums of one title, so a whole album under a misspelled artist gets its own artist folder.
- An edition is a part of the album's title with a word such as Deluxe, Remastered or Mono, or else such a part of the album's folder name. A guest in brackets, as in `(feat. Bo)`, is dropped from the title. Other words in brackets, such as Live, make a different title.

### Discs
- A disc in the album's title outranks the disc tag, and so does its total, as in `Disc 1 of 2`. What follows it is the disc's subtitle, so a title that begins with one counts as no title.
- If the disc tag is absent, `1` or `1/1`, a file name such as `2-03 Title` gives the disc, and a folder such as `CD2` gives it to the album that has two thirds of that folder. A name such as `203 Title` gives it only if there's no disc tag, and the music file numbered 100 that makes its folder a playlist needs no row.
- In a title or a folder's name, `CD V` is disc 5, but words for the sound, such as `V0`, `64kbps` or `24-96`, are never a disc's number or total.
- The signs that keep a number such as 203 plain count across editions too, with three exceptions. A disc 1 that only a folder or a name gives contradicts nothing, unless something shows a set. A low number that's only in a name doesn't count if every track tagged like 203 is already named like `2-03`. A number up to 50 doesn't count beside a remembered set.
- A remembered album keeps its reading of such numbers, and new tracks are read its way. But if a new track shows that a remembered set's numbers are plain, its tracks get their numbers back.
- `Bonus Disc` or `Bonus CD` may be in the title, the edition or the folder's name. Where it names a disc, edition words beside it count, and other words in its brackets or after it are the disc's subtitle. In the name of a folder that has the set's first disc too, it's an edition.
- If disc 1 has those words in its title or edition too, the bonus disc takes disc 1's edition, however it words them. Of several discs 1, it goes with the one in its folder, or else one that's marked as disc 1 and worded like it, or else one without the words.

### A year at the end of a title
- The year may be in round or square brackets, before an edition or a disc, and in a title from a folder's name. One that isn't the track's own makes a different title, and tracks whose titles lost different years are never one release. Between tracks that lost the same year, no title is a common one.
- Tracks that would be one release with their titles as written stay together, so one with another year, or none, stays with its album. They all lose the year if it's that of most of those with a year, and otherwise all keep it. But if they lie with tracks of their album that have the plain title, each goes by its own year, and only a guest follows the rest.

### Filling in from the folder
- A folder of one artist's numbered tracks with no album tags is an album of that folder's name.
- A track with no album or no edition in its tags takes them from two thirds of its folder, if its number is free there, with two exceptions:
  - A track with no album tag, whose artist and year are on none of that album's tracks there, takes the title only if its number fills a gap or comes next. With a total, that's any free number up to it, and none past it. A guest or an album artist counts as an artist.
  - A track with an album tag goes instead to an album with no edition, remembered or in the heap, that has its artist, title and year, and misses it, as a MISSING line would say. It doesn't if their totals disagree, another such track has filled the gap, or its folder's name gives the edition. A year that both lack counts as the same.

### Grouping
- One artist's tracks with one title are one release wherever they lie, unless their years or totals disagree or their numbers collide. A few tracks with an odd year or total join the album that they lie beside. Years are ignored in the album's own folder, and on a complete collection with three or more of them.
- A second file for the same disc and number or position is a copy, and is shelved as an edition of its own. So is a second track with one title, unless both have numbers or both have positions.
- A track that's credited only to another artist, and isn't a stray, may be a guest on an album. A *large* guest has over half as many tracks as the album's artist.
  - In the album's own folder, it's one whatever its album artist and year. With another total, it has to fall within the album's numbers or have its year, and can't be large. Under a common title, a large guest needs the same total. Two artists with equally many tracks are on one record unless their years or album artists differ, or the title is a common one.
  - From elsewhere, it has to fill a gap, with nothing to contradict that. It needs the album's year and total if it's large, if the title is a common one, or if it has an album artist of its own other than Various Artists, and in those last two cases it can't be large. An album with its year and total gets it before a compilation can.
- A *stray* is a track that lies with another album of its title, and goes back to its own as README.md says. It's treated as if it lay beside that album's tracks.
  - Its year, or its total on its disc, isn't the commonest for its title in its folder. In a tie, it stays if the folder's other tracks would fit its album as guests. A disc that only one album has in a folder is odd there if that album is odd on the discs that it shares.
  - Its album may be its album artist's, and a tag that both lack counts as the same. Copies of the tracks that lie with it aren't that album, and nor are the guests on another part or copy of the one that it lies with, or the rest of a collection with three or more years.
  - A disc that its album lacks is a gap, unless the disc totals rule it out, or that album has no disc tags and the stray lies with others of its disc.
- Scattered tracks of several artists are a compilation in these cases:
  - With one or two tracks each, they need a compilation tag, or three or more artists who share a year and a total or supply most of the numbers. A common title needs more of that evidence. One with no tag that fits the gaps of an album with its title is taken for that album's guests, unless it has a folder to itself and none of the album's artists.
  - If an artist has more, they need the tag and three or more artists. With gaps, there also have to be under three tracks for each artist, and either one year, or else three or more years, most of the numbers and an uncommon title. If the years differ, nobody may be on more than half.
- An artist's own album stays apart from a compilation with its title. Tracks that look whole by themselves don't join a compilation of one other year. Where three or more artists have the compilation tag on that title, the album's folder doesn't hold on to its artist's tracks that differ from it in that tag and in their year or total.
- Years tell compilations with one title apart only if their numbers collide or their totals differ, and then no track of one goes to another. But an album's own folder with three or more artists, in which no two years have one number, is one release with songs of several years. One with fewer artists and three or more years may be a collection, so such folders have to supply under half of a year's compilation.
- A release is filed under Various Artists if its album artist says so, or if nobody is on more than half of its tracks. A compilation flag alone doesn't do that. A joint credit on three quarters of its tracks is taken for a band's name.

### Missing tracks
- The commonest total counts, or the larger in a tie. A guest's total counts even if it's the only one, since a false alarm is better than a hidden gap.
- Where all of a disc's tracks have positions, a gap is named as in `A2, A3`, or as a run if it's 100 or longer. What else the total calls for is counted, unless the whole set has exactly that many tracks present. On any other disc, positions count as no number for this.
- A set is taken to be numbered straight through only if its discs have one total, and each begins just after the one before it ends. Otherwise each disc is expected to begin at 1, though that may raise a false alarm.

### Pictures and lyrics
- A file with a track's name, or lyrics with its title, which may follow its artist, number or position, takes that track's new name. Any other follows the album in its folder that it names, or else the one that has two thirds of that folder. Folders such as Scans and Lyrics count as part of the one above, unless they have music. So do all the folders inside them, except at the top of the heap, where those need such names too.
- An album's disc folders count as part of the one above, and so does its own folder if the one above has its title. It then needs two thirds of all the music below that one.
- One that belongs to several editions is copied to each, and one that's also needed by music that stays is copied and not moved.

### Moving
- These stay in the heap, and the preview lists them: music with no row, conflicting rows or no known album; pictures and lyrics with no clear owner; links; and other kinds of file, such as cue sheets. Folders that a move empties are removed.
- A track that's on the shelf already stays too, if the export is out of date for its album. That's so if its folder has music with no row, and rows with its album's title have no file, as after a finished move.
- Unless it joins a remembered album, a release never goes into a folder that has other music in it, though it stays in one if all its tracks have their places and names already.
- An artist's folder keeps the spelling that it has on the shelf, unless that begins with `.`, `#`, `@` or `$`, as a system's folders do.
- Of releases that want the same folder, the one with the most tracks gets it, even if it waits for `--complete`. A file whose name is taken gets `(2)`.
- In a set, a track with no number is named like `2-00 Title`.
- Names are cut to 200 bytes, and lose the characters that Windows and FAT forbid.
- A copy is called `.albums-unfinished.copy`, in its album's folder, until it's known to be whole. An interrupted move may leave that file, and finishing the move removes it.
- If a file that goes to several places changes meanwhile, the run takes back all the copies that it made of it.
- While `.albums-unfinished.json` is on the shelf, `--move` only finishes that move. Deleting the file gives it up.
- `--missing` takes no other arguments. While it reads the shelf, a move is refused as busy, and so is `--missing` during a move.

### Later batches
- A new track joins a remembered album wherever the rules above would join them if that album lay in the heap, in a folder of its own. Remembered albums with one title are weighed together, so a track that fits several goes to the likeliest. A remembered album that gains nothing has no say in how the heap is sorted.
- A joined album's old tracks are renamed only if their numbering changes, and then so are the files beside them that are named after them.
- Where shelf and heap overlap, a remembered album with no row in the export takes its whole folder out of the heap, but for any music there that isn't remembered.
- A track in a folder that's closed or has become a link doesn't count, but isn't forgotten.
