# Notes

## Open questions
None.

## Rules that must always hold
1. The factor times its mirror image is my matrix, to within rounding. If there's no factor, I'm
   told the first row where it became impossible.
2. Each tile gets every update that it needs exactly once, in a fixed order.
3. However often a run is interrupted, the file ends with the same bytes as if it never had been.
4. A tile is never overwritten until its old contents are safely on the disk.
5. Of the operations that are ready, the engine runs one that needs the fewest tiles read from disk.
6. The engine stays within my memory allowance, and never makes a second copy of my matrix.
7. A damaged or half-factored file is never passed off as the factor.
8. Every answer and every exported row comes from one table, or else I'm told that the file is
   damaged. A recovery never puts one table's old contents back into another table's file. Files in
   the first format lack this protection from each other.
9. The same table, imported twice with the same options, gives the same bytes, and so does factoring
   each, however often it's interrupted.

## Other rules
- Rows, columns and tiles count from 1 in everything that's printed.
- Tables come as CSV, through `import`. It can come through a pipe, so it needn't be on the disk.
- A CSV needs no final newline.
- There's no tolerance: a row is impossible when its pivot, as computed, isn't above zero.
- A run goes on with the work that doesn't depend on an impossible row, so that the file's bytes are
  the same with and without interruptions. That can take as long as a run that succeeds.
- Any symmetric matrix is accepted. Its diagonal needn't be 1, so covariances work too.
- `import` skips blank lines and spaces around numbers, and refuses NaN and infinity. It checks
  symmetry by a 64-bit hash of each row and column, so it names the row but not the cell.
- `import` never replaces a file, and makes the whole file or none. If it's killed, it leaves a
  hidden draft beside it, which the next import to that name removes.
- A matrix has at most 16,777,216 rows. A tile that's larger than the matrix is shrunk to fit.
- A tile takes whole pages of 4,096 bytes, so very small tiles waste disk.
- The allowance is for `factor`, which refuses one that can't hold three tiles and its buffers, and
  says how much it needs. The other commands need room for a few rows, the stamps and a tile.
- "Tiles read" means tiles brought into memory for an operation. Copying one to the undo log reads
  it again, as does the last check of the file. The scheduler and `--trace` don't count those.
- An interruption loses the updates that were only in memory, and a batch that was being written.
  They're computed again from the saved contents, so each takes effect once.
- A recovery that has tiles to put back makes the file one byte longer until it's done.
- A pipe or a terminal that's named as the matrix file is refused at once, with code 3.
- While `factor` runs, any other command on that file fails as busy, without waiting.
- `factor` on a file that's already factored or impossible repeats the answer. It changes no bytes,
  but it still needs write access and a large enough allowance, and updates the file's time.
- Before a command says "factored" or "impossible", it reads the whole file, and exits with 4 if a
  tile is damaged. "Unfinished" goes by the labels alone, so it doesn't vouch for the numbers.
  `status` exits with 0 for any of its three answers.
- Two files hold the same table if they have the same tile size and the same bits on and below the
  diagonal. A mixture of two such files works, at whatever stages they were.
- Another table's tile in the undo log makes a file damaged too, even after a whole copy in place.
  A file that's found mixed when it's opened is left as it is.
- A run notices a change to its file when it next reads a changed part, and reads the header again
  before it answers. A write that it had already begun can still spoil the new copy, which is then
  damaged. If the file is replaced by a rename, the run goes on with the one that it opened.
- A file in the first format stays in it. Versions that wrote that format refuse newer files.
- `export` checks tiles as it goes. It stops partway, with code 4, at one that's damaged, or if
  another program changes a line of a tile before it's printed.
- A damaged tile can't be repaired. The table has to be imported again.
