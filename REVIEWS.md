# Reviews

## 2027-01-08, at e70fa86
Two small bugs. I found no wrong factor, wrong answer, panic or lost work outside the known gaps.

### Bugs, worst first
**1. `multiply` and `solve` go over the allowance on many short vectors.**

    python3 -c 'for i in range(50): print(",".join(str(.5**abs(i-j)) for j in range(50)))' |
      cholesky import - m
    cholesky factor m
    yes $(seq -s, 50) | head -1000000 | /usr/bin/time -f %MK cholesky multiply m - --memory 128M >/dev/null

- Right: a peak of at most about 134,000K. NOTES.md's rule 12 keeps to the allowance (131,072K)
  "however many vectors I give them", and README.md adds about 3 MB for the program. With one vector
  the whole process takes 2,248K.
- Seen: 142,000K on every run, for both commands. With the default 64M (65,536K) it's 71,000K, where
  100,000 vectors take 56,000K. The answers aren't at fault, but a memory limit that's set by the
  README's figure would be passed.
- Tables of 33 to 64 rows went over, at some allowances. Those of 100 to 4,000 rows didn't, and
  `factor` never did.

**2. `factor` fails with "no such file" if its file is replaced by a rename.** With `w` a newly
imported table of 4,000 rows, and `other` any matrix file:

    cholesky factor w --memory 4M & sleep 0.3; mv other w; wait $!

- Right: by NOTES.md, "the run goes on with the one that it opened", so `factored` and 0. That's
  what happens if the old file has a second hard link, and `export` and `solve` go on too.
- Seen: exit code 3 and `cholesky: "w": no such file or folder`, though `w` exists throughout.
  Before that come two warnings that are meant for a programmer ("remove it with Disk.unlink", "call
  Disk.close"). The new `w` is unharmed.
- The owner may prefer a failure here, since the work is gone. Then the note and the message are
  what's wrong.

### Known gaps, for the owner to decide
README.md or NOTES.md names each of these. I tried them, and they could hurt a user.
1. **A failed run uses up the table.** After `1,1 / 1,1` is found impossible, `--ridge 1e-8` is
   refused with 2. That's the natural order in which to try them, and the ticket says "often we only
   have the imported file". An amount that proves too small costs the table in the same way.
2. **An early kill forgets the amount.** I killed `factor m --ridge 0.01` after 20 ms, and resumed
   with `factor m`. It said `factored`, with the bytes for no amount. After a later kill, the same
   command uses 0.01. Neither `factor` nor `status` says which amount a factor has, except in
   refusing another. This bears on the open question in NOTES.md.
3. **A singular table may be "factored".** `1,0.3,0.3 / 0.3,1,1 / 0.3,1,1` lists a risk twice. It
   factors, and `solve` answers `0,1,0`, which has no solution, with numbers near 8e16 and exit
   code 0. With 0.4 in place of 0.3, it's impossible at row 3.
4. **Two files in the first format mix unnoticed.** With `--tile 1`, the first tile of `9,3 / 3,5`
   and the rest of `4,2 / 2,10` give `factored`, and the factor of neither.
5. **With one tile, the undo log is a second copy.** 4,000 rows with `--tile 4000` grew from 128 MB
   to 256 MB during the run, against rule 6. With the default tile, only tiny tables do that.
6. **A CSV that's cut inside its last number is accepted.** `4,2 / 2,10` less its last digit
   imports as another table.

### What I tried
- 400 random tables of up to 45 rows, including singular, badly scaled and overflowing ones, with
  various tiles and amounts. Factors, impossible rows and both kinds of answer equaled a separate
  textbook version's bit for bit.
- The same files with over 200 kills and errors at chosen reads, writes, syncs and truncations, and
  with attempts to change the amount. Each ended with the same bytes. I made no real power cut.
- 1,600 files that were cut short, had a bit flipped or were spliced from two stages, and 400 copies
  and renames onto running commands. Each gave a right answer or 4, apart from bug 2.
- 20,000 numbers at and near rounding ties, numbers of 200,000 digits, byte-order marks, CR LF, odd
  amounts and allowances, odd file names, links, pipes, terminals, closed and full outputs, input
  that stalls for 70 seconds, two imports at once, signals, and piping the program into itself.
- Time and memory on up to 4,000 rows, with tiles of 4 to 4,000 rows and up to 5,000,000 vectors.
  One tile of 4,000 rows factors about 12 times slower than the default tiles do.

## 2027-01-08, at d1129a9
A second review of the same code, of what the first didn't try. There's one new small bug, and more
of the first review's bug 1. I found no wrong factor, wrong answer or panic. The examples use this:

    table() { python3 -c "for i in range($1): print(','.join(str($2**abs(i-j)) for j in range($1)))"; }

### Bugs, worst first
**1. `factor` silently erases another table that follows its own in the file.**

    table 600 .9 | cholesky import - a; cholesky factor a
    table 600 .5 | cholesky import - b
    cat a b > both; cholesky factor both

- Right: exit code 4, with the file left as it is. README.md says that "a file that holds a tile
  from another table is damaged". NOTES.md says so of one in the undo log too, and that `factor`
  "changes no bytes" of a file that's already factored. With `--tile 16` on both imports, I get 4.
- Seen: `factored` and 0, and `both` shrinks from 6,348,800 bytes to 3,174,400, so all of `b` is
  gone from it. A run that's refused for `--memory 1` erases it too. Before that, `status` says
  `factored` and `export` prints the factor of `a`, which is right for `a`.
- It takes an unusual step, and loses data only if `b` wasn't kept. A copy in place is missed too,
  though harmlessly: after `dd conv=notrunc` of a 100-row file over `a`, `status` exits with 0,
  where a 300-row one gives 4.

**2. `multiply` and `solve` go over the allowance on long vectors too, if the tiles are small.**
The first review saw this only with 33 to 64 rows, so a fix for those alone wouldn't be enough.

    table 1281 .99 | cholesky import - m --tile 32; cholesky factor m
    yes $(seq -s, 1281) | head -100000 | /usr/bin/time -f %MK cholesky solve m - --memory 1G >/dev/null

- Right: at most about 1,052,000K, which is 1G (1,048,576K) and README.md's 3 MB for the program.
- Seen: 1,058,800K for both commands. On a table of the same size, `multiply` took 1,079,000K with
  200,000 vectors, which is 30 MB over. Tiles of 16 went over too, and the default tile didn't.

### A known gap, for the owner to decide
**A version from before `--ridge` can ruin an interrupted run that has an amount.** NOTES.md says
only that it calls the file damaged, but its `factor` cuts off the undo log first. I killed
`factor --ridge .01` during a batch, and left one tile half written, as a power cut would. Today's
program recovered a copy of that file to the right bytes. Once the version at 936e328 had refused
the file, today's said `tile (14,10) is damaged`, so the table would have to be imported again. With
no torn tile, nothing was lost. It matters only where an old version is still installed.

### What I tried
- 5,400 imitated power cuts on 600 random tables, several in a row on each. I recorded the built
  program's writes, and kept, lost or garbled each sector that hadn't been synced. The allowance
  varied, as did the amount before any work was kept. Each ended with the same bytes.
- 33,000 rows (4.4 GB), stopped three times by signals, and then solved against a known answer.
  One tile of over 2 GB, in a table that's impossible at row 2.
- `factor`'s memory with tiles of 1 to 1,449 rows. It was never 3 MB over the allowance.
- Correlations that decay to subnormal numbers. They take up to four times as long.
- Syncs, writes and renames that take 40 to 70 seconds, output that stalls, and non-blocking pipes.
  Systems that lack newer calls, hard links, locks or threads, and a file that appears under
  `import`'s name while it runs. Each gave the right result, or 3.
- 4,000 odd cells, which `import` and `multiply` read alike, with or without a final newline. Input
  that comes a byte at a time, repeated and empty options, and output appended to the matrix file.
- 50 copies of the same table with another amount, onto a run. Each gave a right factor or 4.
