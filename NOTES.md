# Notes

## Rules that must always hold
1. The factor times its mirror image is my matrix, plus any `--ridge` amount on its diagonal, to
   within rounding. If there's no factor, I'm told the first row where it became impossible.
2. Each tile gets every update that it needs exactly once, in a fixed order.
3. The same table, imported with the same options, always gives the same bytes. So does factoring it
   with the same amount, however often that's interrupted.
4. A tile is never overwritten until its old contents are safely on the disk.
5. Of the operations that are ready, the engine runs one that needs the fewest tiles read from disk.
6. `factor`, `multiply` and `solve` stay within my memory allowance, however many vectors I give
   them. They never make a second copy of my matrix, except that a file of one tile doubles in size
   while that tile is saved.
7. Every answer and every exported row comes from the intact, finished tiles of one table. A file
   that's damaged, half factored or mixed is never passed off as the factor: I'm told what's wrong.
   Nor does a recovery put one table's old contents into another table's file. The exception is a
   mixture of two files in the first format, which only `multiply` and `solve` must notice, and only
   if it comes about while they run.
8. A vector's answer is right to within rounding, and its digits depend only on the table and that
   vector.
9. No answer comes from work that was done with two amounts, or with another than the one I gave.
   When `factor` says `factored`, the factor has exactly the amount on that command line, or none,
   whenever earlier runs were killed.
10. `factor` never cuts another matrix file off the end of mine. README.md gives the limits.

## Other rules
These add to what SPEC.md and README.md say.

**Importing**
- Rows, columns and tiles count from 1 in everything that's printed.
- Any symmetric matrix is accepted. Its diagonal needn't be 1, so covariances work too.
- `import` skips blank lines and spaces around numbers, and refuses NaN and infinity. It judges a
  row's width before its cells. It checks symmetry by a 64-bit hash of each row and column, so it
  names the row but not the cell.
- `import` never replaces a file, and makes the whole file or none. If it's killed, it leaves a
  hidden draft beside it, which the next import to that name removes.
- A tile that's larger than the matrix is shrunk to fit.

**Factoring**
- `factor` refuses an allowance that can't hold three tiles and its buffers, and says how much it
  needs. So do `multiply` and `solve`, for one tile and one vector.
- "Tiles read" means tiles brought into memory for an operation. Copying one to the undo log reads
  it again, as does the last check of the file. The scheduler and `--trace` don't count those.
- An interruption loses the updates that were only in memory, and a batch that was being written.
  They're computed again from the saved contents, so each takes effect once.
- A recovery that has tiles to put back makes the file one byte longer until it's done.
- A run goes on with the work that doesn't depend on an impossible row, so that the file's bytes are
  the same with and without interruptions. That can take as long as a run that succeeds.
- `factor` on a file that's already factored or impossible repeats the answer. It changes no bytes,
  but it still needs write access and a large enough allowance, and updates the file's time.
- A `--ridge` of `-0` is 0. An amount that isn't allowed is refused before the file is opened.
- A file has its amount, even 0, once `status` counts an operation as done. Until then it takes any,
  and remembers none. From then on, another is refused before the allowance is judged, whether the
  file is unfinished, factored or impossible.

**Files and damage**
- A pipe or a terminal that's named as the matrix file is refused at once, with code 3.
- While `factor` runs, any other command on that file fails as busy, without waiting. The commands
  that only read can share a file.
- `status` exits with 0 for any of its three answers. "Unfinished" goes by the labels alone, so it
  doesn't vouch for the numbers.
- Two files hold the same table if they have the same tile size and the same bits on and below the
  diagonal. A mixture of two such files works, at whatever stages they were, unless it holds work
  that was done with two amounts. Then it's damaged, in the first format too.
- Another table's tile in the undo log makes a file damaged, even after a whole copy in place. A
  file that's found mixed when it's opened is left as it is.
- A run notices a change to its file when it next reads a changed part, and reads the header again
  before it answers.
- `factor` notices that its file was removed or replaced when it next saves, or before it answers.
  The other commands go on with the file that they opened.
- A file in the first format stays in it.
- `export` checks tiles as it goes. It stops partway, with code 4, at one that's damaged, or if
  another program changes a line of a tile before it's printed.

**Multiplying and solving**
- They refuse, in this order: a file that can't be opened, an allowance that's too small, a file
  that's unfinished or impossible (as `export` does), and a CSV that can't be opened.
- `solve` looks for a nearly singular row once it has read its first batch of vectors, and then
  reads no more of them. Those refusals, damage and a CSV that has failed by then outrank it. A CSV
  that would fail later doesn't, and nor does a bad vector, or none.
- Vectors are spelled as rows are for `import`. No line or number is too long for the allowance.
- Answers come in the input's order. A zero is `0`, never `-0`.
- Answers wait until the allowance is full of vectors, or the input ends. With 10,000 rows and the
  defaults, 1,000 vectors read the factor at most 6 times for `multiply` and 12 for `solve`, and
  take about as long as factoring did, or less.
- A bad vector's first fault from the left is the one named. Vectors count from 1, without blank
  lines. Input that has none is refused with 2.
- If the CSV can't be read to its end, its whole vectors so far are answered, and the code is 3.
- The factor is always read through after the input has ended or gone bad. So damage that's there by
  then gives 4, even with a bad vector or none. What was printed before is whole lines, and right.
