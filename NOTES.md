# Notes

## Open questions about the spec
- How is an unassigned number written in `log` and `base`? R2 allows `-` "in `put` only", and the
  file formats don't say. It's written and read as `-`, as `get` and `dump` show it.
- Is FILE in `io FILE` a name or a path? It's the bare name: `log`, `base` or `base.new`.

## Rules that must always hold
1. No two committed entries ever hold the same number.
2. A commit is refused only if two entries would end up with the same number, so numbers can be
   swapped freely. The refusal names the least such number and its two lowest holders.
3. A transaction counts wholly or not at all. One that's refused, aborted or cut off leaves no trace.
4. The index shows every assigned number with its holder, in order, and nothing else.
5. A commit that was answered `ok` is never lost, whenever the program is killed, even in a checkpoint.
6. Damaged files are reported and left as they are. They're never taken for good ones.
