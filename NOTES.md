# Notes

## Open questions
- SPEC.md gives no format for the export. It's taken to be a table with a header line, which most taggers can write.
- SPEC.md doesn't say what becomes of a second file for the same track. Tags can't tell a spare copy from another edition, so it's shelved as an edition of its own, and is never deleted.

## Rules that must always hold
1. None of my files is lost or overwritten, even if a move is interrupted.
2. Nothing changes until I ask for the move, and then files go where the preview says.
3. No album gets two files at the same disc and track number.
4. Competing editions stay separate, and so do unrelated albums with the same title.
5. A guest artist never splits an album.
6. Cover pictures and lyrics follow the tracks they belong to.
7. The preview tells me which tracks an album is missing.
