# cholesky

This program computes the Cholesky factor of a correlation table that's too large for memory, on a
disk that has no room for a second copy of it.

The *Cholesky factor* of a symmetric table is a triangular matrix, with zeros above its diagonal,
which gives the table back when it's multiplied by its mirror image (its transpose). Modelers want
it for two jobs. Multiplying it by independent random draws gives draws that have the table's
correlations, which is how a simulation makes risks move together. It also makes it quick to solve
equations that have the table as their coefficients. A table whose correlations contradict each
other has no factor, and the program then names the row where factoring became impossible.

The program cuts the table into square *tiles*, and overwrites them with the factor, holding just a
few in memory at a time. If a run is killed or the power fails, run it again. It goes on from the
tiles that it had saved, and ends with the same bytes as a run that was never interrupted.

## Getting started
Build the program in the project's folder, put it on your PATH, and go to an empty folder.

    $ stet build -o tmp/cholesky
    $ export PATH="$PWD/tmp:$PATH"
    $ cd "$(mktemp -d)"

Import a table from CSV, factor it, and print the factor. **Factoring overwrites the imported
table,** even if it turns out to have no factor.

    $ printf '4,2,-2\n2,10,2\n-2,2,6\n' > table.csv
    $ cholesky import table.csv table.chol --tile 2
    imported 3 by 3, in tiles of 2 by 2
    $ cholesky status table.chol
    unfinished: 0 of 4 operations done
    $ cholesky factor table.chol --memory 8M
    factored
    $ cholesky export table.chol
    2,0,0
    1,3,0
    -1,1,2

You can use the factor where it lies. Each line of the input is one vector, and gets one line in
answer. `multiply` turns independent draws into correlated ones, and `solve` finds the vector that
the table turns into yours.

    $ printf '1,1,1\n0.5,-1,2\n' | cholesky multiply table.chol -
    2,4,2
    1,-2.5,2.5
    $ printf '2,28,20\n' | cholesky solve table.chol -
    1,2,3

### If a table has no factor
In this table, the first risk moves with both of the others, yet those two move against each other.

    $ printf '1,0.9,0.9\n0.9,1,-0.9\n0.9,-0.9,1\n' | cholesky import - bad.chol
    imported 3 by 3, in tiles of 3 by 3
    $ cholesky factor bad.chol
    impossible at row 3: the matrix isn't positive definite

A table that lists a risk twice, or comes from fewer observations than it has rows, is *singular*.
The usual cure is to add a small amount to its diagonal, which `--ridge` does. Without one, this
table would be impossible at row 2.

    $ printf '1,1\n1,1\n' | cholesky import - singular.chol
    imported 2 by 2, in tiles of 2 by 2
    $ cholesky factor singular.chol --ridge 1e-8
    factored
    $ cholesky export singular.chol
    1.000000005,0
    0.999999995,0.00014142135571917907

The amount is written as a cell is, and must be finite, and zero or more. The results have the same
digits as if the sums had been imported. **Give the amount on every run of `factor`,** since no
`--ridge` means `--ridge 0`. Once a run has saved any work, the file keeps to that run's amount, and
`factor` refuses any other and names the one to give. The other commands need no amount.

A row of the factor is *nearly singular* if any of its cells, ignoring sign, is more than a million
times its diagonal cell. `solve` then prints no answer, and names the first such row. Import the
table again, and factor it with `--ridge`. The other commands take such a factor as it is.

## Commands
Wherever a command takes a CSV, `-` means standard input.

| Command | What it does |
|-|-|
| `import CSV MATRIX` | Makes a matrix file from a square table with no headings. `--tile ROWS` sets a tile's side (256). The table has to be exactly symmetric, unless `--lower` says to ignore the cells above the diagonal. |
| `factor MATRIX` | Factors the file in place, or resumes. `--memory SIZE` sets the memory allowance (64M), which may differ from run to run. `--ridge AMOUNT` adds that amount to each cell on the diagonal. `--trace` prints each operation, and each tile that's read, saved or dropped. |
| `status MATRIX` | Says whether the file is factored, impossible or unfinished. It reads a factored or impossible file through, to check it for damage. |
| `export MATRIX` | Prints the factor as CSV. |
| `multiply MATRIX CSV` | Prints the factor times each vector. `--memory SIZE` sets the allowance (64M), for the vectors as well as the tiles. |
| `solve MATRIX CSV` | Prints, for each vector b, the x for which the table that was factored, times x, gives b. Its `--memory` is that of `multiply`. |

A vector's answer has the same digits whatever the tile size, the allowance, the cores and the other
vectors. As many vectors as fit in the allowance share a reading of the file (two for `solve`), so
answers may wait for more input. A vector is bad if it has the wrong width, if a cell isn't a finite
number, or if its answer, or a sum on the way to it, overflows. The run then names it and stops,
having printed every answer before it.

| Exit code | What it means |
|-|-|
| 0 | The command succeeded. |
| 1 | The table has no factor. |
| 2 | An option, an amount, a table or a vector was refused, or the factor is unfinished, or it's too nearly singular to solve with. |
| 3 | A file is missing or busy, or can't be read or written. |
| 4 | The matrix file is damaged. |
| 101 | A message or a trace couldn't be printed, or the program found a fault of its own. |

A file is *damaged* if a tile fails its checksum, or if a run finds that the file has changed under
it. So is one that holds a tile from another table, as after a copy that was interrupted or that
landed on a run, and one that holds work done with two amounts. A file with another matrix file
joined to its end, as by `cat a b`, is damaged too, and every command leaves it as it is.

### How long it takes
On four cores, a table of 20,000 rows (a file of 1.7 GB, which the system had room to cache) took
about 70 seconds to factor with the default 64M. Small tiles are slower: those of 32 rows take
about three times as long, and those of 16 about ten times.

With 10,000 rows and the defaults, 618 vectors fit at once. On a machine that took 21 seconds to
factor such a table, 1,000 vectors took 7 to multiply and 13 to solve, in 58 MB.

## Limits
**Tables and answers**
- A table has at most 16,777,216 rows.
- A file that's been found impossible can't be tried again with a larger amount. That takes a new
  import, or a copy from before the run.
- A row is impossible when its pivot (the number whose square root goes on the diagonal), as
  computed, isn't above zero. There's no tolerance, so a singular table may be called either
  factored or impossible. A row is also impossible if adding the amount overflows.
- **A singular table can occasionally pass the test for nearly singular rows,** and its solutions
  then mean nothing.
- A CSV needs no final newline, so one that's cut off inside its very last number can't be detected.

**Memory and disk**
- The program itself takes about 3 MB, on top of the allowance. `import`, `status` and `export` have
  no allowance, and need room for a few rows, a tile and a little for each other tile.
- While `factor` runs, the file grows by at most 64 tiles, and at most an eighth. But it may always
  grow by one tile, so a file that's a single tile doubles in size while it's saved.
- A tile takes whole pages of 4,096 bytes, so very small tiles waste disk.

**Damage**
- A damaged tile can't be repaired. The table has to be imported again.
- The checksums have 32 bits, so random damage, or a tile that's only partly another table's, passes
  for intact about once in four billion times. Each tile carries a 64-bit hash of its table, so two
  tables pass for one about once in 2^64 pairs (18 billion billion).
- A joined file is known by its header, which is its first 4,096 bytes. **Added bytes that have no
  intact header can't be told from a write that a crash tore,** so `factor` cuts them off, and the
  other commands ignore them. That also goes for a header that one of the table's own tiles spells
  out, byte for byte and in the same place.
- If bytes are added during a run, it stops before it would cut them off, unless they land just as
  it writes or cuts its undo log (see "How it works").
- If another file is copied over the one that's being factored, a write that the run had already
  begun can still spoil the new copy. If that's a copy of the same table with another amount, the
  run or its recovery may go on writing to it for a while. Either leaves it damaged.
- If the file is removed or replaced (as by `rm` or `mv`) while `factor` runs, the work is lost. It
  says so, exits with 3 and leaves the new file untouched. A file that's only moved, or that has
  another link, is still factored.

**Older files and versions**
- Files in the *first format*, which begin with `CHOLESK1`, work with every command, but their tiles
  carry no hash of their table. A mixture of two of them can't be detected, so import their tables
  again if you still have them. `multiply` and `solve` do notice one that comes about while they
  run. Versions that wrote that format refuse newer files.
- Versions from before `--ridge` call a file damaged if it has an amount above 0. **Their `factor`
  also cuts off the undo log of an interrupted run that has such an amount.** If a tile was half
  written, it's then lost, and the table has to be imported again.

## How it works
The file holds the tiles on and below the diagonal, each with a checksum, its table's id and a
*stamp* that says how many updates it has had (src/layout.stet). The engine (src/engine.stet) keeps
running the ready operation that needs the fewest reads (src/schedule.stet and src/ranking.stet) on
the tiles in memory (src/cache.stet). It writes tiles back in batches, after copying their old
contents to an *undo log* at the end of the file (src/undo_log.stet). Once a file has been imported,
it's only reached through src/store.stet, which has a part for each of its jobs.

The `--ridge` amount is added in each diagonal tile's first operation (src/blocks.stet). Every tile
that's been worked on is saved with the amount beside its stamp.

`multiply` and `solve` read a batch of vectors (src/csv_vectors.stet), change them in place as the
tiles go by (src/sweeps.stet), and only then print them (src/answers.stet). Every batch reuses the
same memory (src/batches.stet).

Tests of the whole command share the helpers in src/commands.tests and src/disturbances.tests, and
the scripts in test/ and slow/ share test/tables.py. To check everything but slow/, run
`stet prove --thorough` and then `stet test --thorough --scripts`.

## What's proved
The compiler proves the statements in this section for every input. In short, a run gives each tile
its updates once and in order, no tile is overwritten before its old contents have been synced to
the undo log, and no answer is given from a tile that wasn't checked. That the arithmetic is right,
and that recovery as a whole gives the same bytes, are only tested.

A tile is saved as a *record*: its numbers, and a *label* with its place, its stamp, its table's id
and any `--ridge` amount. A record is *intact* if its checksums match, it has the id that the file's
header had when it was opened, and any work on it is labeled with the run's amount. A *rollback*
undoes an interrupted batch of writes, from the undo log.

**Order of the work**
- An operation is chosen only if it's its tile's next one and the tiles that it reads are finished.
  It moves that tile's stamp on by one, and no other. The work never stalls unless a row is
  impossible.
- Of the operations that are ready, the one that's run reads the fewest tiles into memory.

**Resuming** (src/saved.stet and src/history.stet define the terms)
- A tile's stamp and numbers are written as one record, in its own place, and read back as one.
- A tile resumes from its intact copy in the undo log, if it has one, and otherwise from its own
  place. A rollback puts that copy back before it drops the log.
- If each tile that a run reads has the numbers that an undisturbed run had at that stamp, so does
  each tile that it saves, whatever its memory and wherever it resumed.
- A crash doesn't change the stamp and numbers that a tile resumes from, provided that the tile is
  untouched or has a true copy in the log, and that a torn copy fails its checksum.

**Overwriting**
- A batch overwrites a record only after it has found that record intact, copied it to the undo log
  and synced. It never writes over a copy that it has made.
- A rollback writes only intact copies from the log, and only after syncing it. It writes none
  unless a tile differs from its copy, or an earlier rollback was interrupted.
- Both drop the log only after syncing the tiles.
- Apart from those two, only `import` writes or makes a file. That it never replaces one is only
  tested.

**Memory and disk**
- The tiles that `factor` holds, plus an estimate for everything else, fit in `--memory`. So do a
  tile and a batch of vectors in `multiply` and `solve`, by a similar estimate. The memory that the
  process really takes isn't proved.
- The undo log holds at most 64 tiles, and at most an eighth of the file's, or else just one.
- No two tiles share a byte of the file, and a header reads back as it was written.

**Answers**
- `factor` exits with 0 only if each tile was stamped as finished in the file, or has been saved so.
- `factor` and `status` say "factored" only after reading every tile, and finding it intact and
  finished. No command says "impossible" until it has read every tile and found it intact.
- Nothing is exported unless every tile's stamp says that it's finished. Each line of a tile that's
  exported has the checksum that it had while that tile was found intact and finished.

**One table** (files in the first format have no id, so ids can't tell two of them apart)
- Each tile that's worked on, saved, put back or exported has the id in the file's header.
- A file isn't opened, or recovered, if an undamaged label in it has another id, even in the undo
  log.
- Nor is it if an intact header begins at any byte after its tiles, except within a tile's copy.
- Just before a rollback puts a copy back, it checks that the header hasn't changed.
- A tile only comes into memory with the stamp that the run expects.

**The amount on the diagonal**
- Adding it to a tile is one addition for each cell on the diagonal, and changes no other cell. An
  amount of 0 changes no bit. The undisturbed run above does that once for each diagonal tile, just
  before its first operation.
- The work is done with the amount in this run's options, and `factor` exits with 0 only if every
  tile is labeled with it. That no `--ridge` is read as 0 is only tested.
- A file's amount can only change while its stamps show no work. A run that's refused for its amount
  changes nothing.
- A file isn't opened, or recovered, if its undamaged labels show work with two amounts, even in the
  undo log.

**Multiplying and solving**
- They only read and lock files, and judge no vector unless every tile's stamp says it's finished.
- Each time a tile is used, it has just been found intact and finished, with the checksum that it
  had at the start.
- Answers are printed only after every tile has been read for their batch of vectors, and the header
  has been found unchanged. Each number in them is finite.
- A row is only called nearly singular after the same checks of the tiles and the header.

### Where the proofs stop
- They rule out wrong steps, but not a needless refusal or a panic. That a good file, allowance or
  vector gets its answer is only tested. So are the messages, and the exit code for each failure.
- Each proof is about one run, or one step of a recovery. That together they give the same bytes
  after any series of crashes is only tested. So is that a real crash leaves a file which meets the
  conditions above: the proofs see the writes and syncs that are asked for, and not the disk.
  Syncs go through a second handle, and that it's on the same file is only tested.
- The proofs about resuming and opening suppose that no program which ignores the lock changes the
  file meanwhile.
- Those about numbers say that the same arithmetic is done, and not that it's right.
- They take a record whose checksums match for intact. "Limits" says how rarely that's wrong.

## What's checked as it runs
- Each operation tests the stamps on its own tiles, so it can't be applied twice or out of turn.
- Each tile that's read is tested against its checksum and its place. `export` reads a tile twice,
  and tests both readings. A stamp that's read alone is tested against a checksum of its own.

## What's only tested
**Numbers**
- The factor equals a plain textbook version's bit for bit, for each tile size and allowance tried,
  and times its mirror image gives the matrix.
- The answers of `multiply` and `solve` equal a textbook version's digit for digit, for each tile
  size, allowance, number of cores and batch tried, and agree with formulas to within rounding.
- The first impossible row is found, also in singular tables and ones that overflow.
- The first nearly singular row is found, and `solve` then prints nothing.
- `--ridge` gives the digits of a table that was imported with the sums, also after kills and power
  cuts. No amount, or 0, gives the same bytes as before there was the option.

**Crashes and damage**
- The bytes are the same after simulated kills, power cuts, torn or garbled writes, full disks and
  failed syncs, also during a recovery, and after real kills of the built program.
- A flipped bit, in a file that's in any state, gives the right factor or an error.
- Different tables get different ids, and the same table gets the same one.
- A copy over a running command gives one table's answer or exit code 4, and never a crash.
- A file isn't cut off if it's joined during a run, or to one that was cut short.
- A file that's removed, replaced or moved during a run gets the right answer.
- Files in the first format resume to the same bytes as before.

**Input and output**
- Options are read, tables are imported and the lines of an export are put together as described
  above. Several commands can run at once, and a pipe is refused as a matrix file.
- Vectors and numbers of any length are read, the first bad vector is named, and whole lines are
  printed in order, also when the file is harmed during the run.

**Time and memory**
- `multiply` and `solve` read the file only a few times for many vectors. Their speed was measured
  by hand.
- An operation takes about as long among many tiles as among few, whatever the allowance.
- The estimate keeps the process within the allowance, plus about 3 MB for the program itself. That
  was measured by hand, for `multiply` and `solve` with slow/memory.py.
