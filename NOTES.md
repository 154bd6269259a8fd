# Notes

## Rules that must always hold
1. The factor times its mirror image is my matrix, plus any `--ridge` amount on its diagonal, to
   within rounding. If there's no factor, I'm told the first row where it became impossible.
2. Each tile gets every update that it needs exactly once, in a fixed order.
3. The same table, imported with the same options, always gives the same bytes. So does factoring it
   with the same amount, however often that's interrupted.
4. A tile is never overwritten until its old contents are safely on the disk.
5. Of the operations that are ready, the engine runs one that needs the fewest tiles read from disk.
6. `factor`, `multiply` and `solve` stay within my memory allowance, however many vectors I give
   them. They never make a second copy of my matrix, except that a file of one tile doubles in size
   while that tile is saved.
7. Every answer and every exported row comes from the intact, finished tiles of one table. A file
   that's damaged, half factored or mixed is never passed off as the factor: I'm told what's wrong.
   Nor does a recovery put one table's old contents into another table's file. The exception is a
   mixture of two files in the first format, which only `multiply` and `solve` must notice, and only
   if it comes about while they run.
8. A vector's answer is right to within rounding, and its digits depend only on the table and that
   vector.
9. No answer comes from work that was done with two amounts, or with another than the one I gave.
   When `factor` says `factored`, the factor has exactly the amount on that command line, or none,
   whenever earlier runs were killed.
10. `factor` never cuts another matrix file off the end of mine. README.md gives the limits.

## Other rules
- Rows, columns and tiles count from 1 in everything that's printed.
- Tables come as CSV, through `import`. It can come through a pipe, so it needn't be on the disk.
- A CSV needs no final newline.
- There's no tolerance: a row is impossible when its pivot, as computed, isn't above zero.
- `--ridge` takes a finite amount that's zero or more, spelled and rounded as a cell is, so `-0` is
  0. Anything else is refused with 2, before the file is opened. No `--ridge` means `--ridge 0`.
- The amount is added to each cell on the diagonal once, with one rounding, before any update. So
  the digits are those of a table that was imported with the sums. A row whose sum overflows is
  impossible.
- A file has its amount, even 0, from when its first work is saved, that is, once `status` counts
  an operation as done. Until then it takes any, and remembers none.
- From then on, `factor` refuses any other amount with 2, names the file's own and changes nothing,
  whether the file is unfinished, factored or impossible. That comes before the allowance is judged.
- A run goes on with the work that doesn't depend on an impossible row, so that the file's bytes are
  the same with and without interruptions. That can take as long as a run that succeeds.
- Any symmetric matrix is accepted. Its diagonal needn't be 1, so covariances work too.
- `import` skips blank lines and spaces around numbers, and refuses NaN and infinity. It checks
  symmetry by a 64-bit hash of each row and column, so it names the row but not the cell.
- `import` never replaces a file, and makes the whole file or none. If it's killed, it leaves a
  hidden draft beside it, which the next import to that name removes.
- A matrix has at most 16,777,216 rows. A tile that's larger than the matrix is shrunk to fit.
- A tile takes whole pages of 4,096 bytes, so very small tiles waste disk.
- `factor` refuses an allowance that can't hold three tiles and its buffers, and says how much it
  needs. So do `multiply` and `solve`, for one tile and one vector. The other commands have no
  allowance, and need room for a few rows, the stamps and a tile.
- "Tiles read" means tiles brought into memory for an operation. Copying one to the undo log reads
  it again, as does the last check of the file. The scheduler and `--trace` don't count those.
- An interruption loses the updates that were only in memory, and a batch that was being written.
  They're computed again from the saved contents, so each takes effect once.
- A recovery that has tiles to put back makes the file one byte longer until it's done.
- A pipe or a terminal that's named as the matrix file is refused at once, with code 3.
- While `factor` runs, any other command on that file fails as busy, without waiting.
- `factor` on a file that's already factored or impossible repeats the answer. It changes no bytes,
  but it still needs write access and a large enough allowance, and updates the file's time.
- Before a command says "factored" or "impossible", it reads the whole file, and exits with 4 if a
  tile is damaged. "Unfinished" goes by the labels alone, so it doesn't vouch for the numbers.
  `status` exits with 0 for any of its three answers.
- Two files hold the same table if they have the same tile size and the same bits on and below the
  diagonal. A mixture of two such files works, at whatever stages they were, unless it holds work
  that was done with two amounts. Then it's damaged, in the first format too.
- Another table's tile in the undo log makes a file damaged too, even after a whole copy in place.
  A file that's found mixed when it's opened is left as it is.
- A run notices a change to its file when it next reads a changed part, and reads the header again
  before it answers. A write that it had already begun can still spoil the new copy, which is then
  damaged.
- If its file is removed, or replaced by a rename, `factor` says so and exits with 3, when it next
  saves or before it answers. The other commands go on with the file that they opened.
- A copy of the same table with another amount has the same header. So a run or a recovery that it
  lands on may go on writing to it for a while, which leaves it damaged.
- A file in the first format stays in it. Versions that wrote that format refuse newer files.
- Versions from before `--ridge` call a file damaged if it has an amount above 0.
- `export` checks tiles as it goes. It stops partway, with code 4, at one that's damaged, or if
  another program changes a line of a tile before it's printed.
- A damaged tile can't be repaired. The table has to be imported again.
- `multiply` and `solve` only read. They change no file and make none, and can share one.
- They refuse, in this order: a file that can't be opened, an allowance that's too small, a file
  that's unfinished or impossible (as `export` does), and a CSV that can't be opened.
- `solve` looks for a nearly singular row once it has read its first batch of vectors, and then
  reads no more of them. Those refusals, damage and a CSV that has failed by then outrank it. A CSV
  that would fail later doesn't, and nor does a bad vector, or none.
- Vectors are spelled as rows are for `import`. No line or number is too long for the allowance.
- Each answer is one line, in the input's order. A zero is `0`, never `-0`.
- Answers wait until the allowance is full of vectors, or the input ends. With 10,000 rows and the
  defaults, 1,000 vectors read the factor at most 6 times for `multiply` and 12 for `solve`, and
  take about as long as factoring did, or less.
- The first vector with a wrong width, a cell that isn't a finite number or an answer that overflows
  ends the run with 2, after every answer before it. Its first fault from the left is the one named.
  Vectors count from 1, without blank lines. Input that has none is refused with 2.
- An answer overflows if any sum on the way to it does, even if the exact answer would fit.
- If the CSV can't be read to its end, its whole vectors so far are answered, and the code is 3.
- The factor is always read through after the input has ended or gone bad. So damage that's there by
  then gives 4, even with a bad vector or none. What was printed before is whole lines, and right.
