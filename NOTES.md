# Notes

## Open questions
- **Where does the matrix come from?** SPEC.md names no format. The engine has its own file, which
  `import` fills from CSV. The CSV can come through a pipe, so it never has to be on the same disk.
  If the modelers' tables already sit in some binary layout, the engine can't work on that directly.
- **Should a matrix that can't be factored stop the run at once?** Today it doesn't: the engine
  first runs every operation that doesn't depend on the bad row. That's what makes the file's bytes
  the same with and without interruptions, but it can take as long as a run that succeeds.
- **Is a nearly singular table acceptable?** A row is impossible only if its pivot, as computed,
  isn't above zero. There's no tolerance, so rounding can let a singular table through.

## Rules that must always hold
1. The factor times its mirror image is my matrix, to within rounding. If there's no factor, I'm
   told the first row where it became impossible.
2. Each tile gets every update that it needs exactly once, in a fixed order.
3. However often a run is interrupted, the file ends with the same bytes as if it never had been.
4. A tile is never overwritten until its old contents are safely on the disk.
5. Of the operations that are ready, the engine runs one that needs the fewest tiles read from disk.
6. The engine stays within my memory allowance, and never makes a second copy of my matrix.
7. A damaged or half-factored file is never passed off as the factor.
