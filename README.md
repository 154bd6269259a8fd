# cholesky

Overwrites a huge symmetric matrix on disk with its Cholesky factor, tile by tile, in a small memory
allowance. If a run is killed or the power fails, run it again: it goes on from the tiles it had
saved, and ends with the same bytes as a run that was never interrupted.

Build it with `stet build -o tmp/cholesky`, and put that on your PATH.

    $ printf '4,2,-2\n2,10,2\n-2,2,6\n' | cholesky import - table.chol --tile 2
    imported 3 by 3, in tiles of 2 by 2
    $ cholesky status table.chol
    unfinished: 0 of 4 operations done
    $ cholesky factor table.chol --memory 8M
    factored
    $ cholesky export table.chol
    2,0,0
    1,3,0
    -1,1,2
    $ printf '1,0.9,0.9\n0.9,1,-0.9\n0.9,-0.9,1\n' | cholesky import - bad.chol
    imported 3 by 3, in tiles of 3 by 3
    $ cholesky factor bad.chol
    impossible at row 3: the matrix isn't positive definite

| Command | What it does |
|-|-|
| `import CSV MATRIX` | Makes a matrix file from a square table with no headings, or from standard input for `-`. `--tile ROWS` sets a tile's side (256). The table has to be exactly symmetric, unless `--lower` says to ignore the cells above the diagonal. |
| `factor MATRIX` | Factors the file in place, or resumes. **The original matrix is gone afterward,** even if it has no factor. `--memory SIZE` sets the allowance (64M), which may differ from run to run. `--trace` prints each operation, and each tile that's read, saved or dropped. |
| `status MATRIX` | Says whether it's factored, impossible or unfinished. |
| `export MATRIX` | Prints the lower triangular factor as CSV. |

The exit code is 0 for success, 1 if the matrix has no factor, 2 for a bad option or table or an
export that's too early, 3 if a file is missing, busy or can't be read or written, and 4 if it's
damaged.

On four cores, a table of 20,000 rows (a file of 1.7 GB, which the system had room to cache) took
about 70 seconds to factor with the default 64M. Tiles under 100 rows are several times slower.

## How it works
The file holds the tiles on and below the diagonal, each with a checksum and a stamp that says how
many updates it has had (src/layout.stet). The engine (src/engine.stet) keeps running the ready
operation that needs the fewest reads (src/schedule.stet) on the tiles in memory (src/cache.stet).
It writes tiles back in batches, after copying their old contents to an undo log at the end of the
file (src/undo_log.stet). That log takes at most 64 tiles, and at most an eighth of them, or else one.

## What's proved
- Within a run, an operation is chosen only if it's its tile's next one and the tiles that it reads
  are finished. It moves that tile's stamp on by one, and no other. The work never stalls unless a
  row is impossible.
- No ready operation needs fewer tiles read into memory than the one that's run.
- A batch overwrites a tile only after it has copied the old record to the undo log and synced. It
  and a rollback drop the log only after syncing the tiles. No other command writes over a tile.
- The cache never holds more tiles than its capacity.
- No two tiles share a byte of the file, and a header or a stamp reads back as it was written.
- Nothing is exported unless every tile's stamp says that it's finished.

## What's checked as it runs
- Each operation tests the stamps on its own tiles, so it can't be applied twice or out of turn.
- Each tile that's read is tested against its checksum and its place.

## What's only tested
- The arithmetic. The factor equals a plain textbook version's bit for bit, for each tile size and
  allowance tried, and times its mirror image gives the matrix.
- Finding the first impossible row.
- Recovery. The bytes are the same after simulated kills, power cuts, torn writes, full disks and
  failed syncs, also during a recovery, and after real kills of the built program.
- Importing, exporting, and several commands at once.
- That the cache's capacity keeps the process within the allowance, plus about 3 MB for the program
  itself. That was measured by hand.
