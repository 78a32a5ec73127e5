# Notes

## Rules that must always hold
1. A guess never faults or touches a device.
2. Guessing never changes a program's result.
3. A waiting real request always goes ahead of a waiting guess.
4. Every issued guess is counted in exactly one outcome, for the load that made it. The report has both the guess and its outcome, or neither if it was issued in the warm-up, even if its outcome came later.
5. A line that's already on its way isn't requested again.
6. A load whose guesses crowd out useful data backs off.
7. The cycles reported for "without guesses" are what the program really takes with guessing off.
8. For every load and store, the `--blame` rows that name it as the access add up to exactly its saved, crowding and bus. No cycle is charged twice or left out.
9. `--blame` only adds its table to what a run prints.
10. A load whose limit is 0 issues no guess, and is charged nothing.
11. A warm-up changes only what's reported. The program's output, the exit code, the events, and each load's final reach and pattern are the same with it as without.
12. The warm-up's instructions and cycles, added to those of the routines' `(all)` row, are exactly those of the same run without `--warm-up`.
13. No review raises the reach of a load that has overflowed, and drops alone never pause a load.
14. The output and the report depend on the input's bytes, never on when they arrive or in what pieces.
15. Whatever `list` prints, `assemble` accepts.

## Other rules that a user would notice
These are the ones that neither SPEC.md nor README.md gives.

### Guessing
- A load that reads the same address twice in a row learns nothing from the second time.
- If several patterns fit when a load has none or its own breaks, the one that has held for the most differences wins, and then the shortest.
- A load follows its pattern at most 8 differences further each time that it runs, so a short stride takes a while to get to its full reach.
- Reach counts each step into another line, so a pattern that goes back and forth between two lines uses it up without getting further.
- A line that's cached, waiting, on its way or outside RAM isn't guessed, and isn't counted as dropped.
- Guesses that are left when the run ends don't change any reach.

### The bus
- Every guess goes through the queue, even if the bus is free, so `--queue 0` drops them all.
- A real request wins the bus even in the cycle that it's made, but it can't interrupt a guess that has started.
- Fetching instructions, using a device and writing back an evicted line take no extra cycles and no bandwidth.

### The warm-up
- A warm-up of C cycles is cycles 0 to C - 1. A guess that's issued or dropped, or a back-off, is counted if it happens in cycle C or later, even if the guess was queued in the warm-up.
- A guess or an overflow from the warm-up still counts in its load's review, even if that comes after the warm-up.
- A run has ended within the warm-up if no instruction finishes after it, whether it halts, faults or is stopped. Then the guesses that are left aren't counted either.

### How a run ends
- Dividing by zero, an unaligned word, using a device the wrong way round and running past the last instruction are faults. The instruction that faulted isn't counted, and the report still has any `--blame` table.
- `halt` counts as an instruction. If it's the last one that `--max-steps` allows, the program has halted, and wasn't stopped.

### Options, files and source
- A `--reach-for` NAME has to be spelled as the report has it, so `scan+05` matches nothing. A repeat is refused even with the same N. A routine's name is accepted even if all its loads have their own limits.
- `--input` may be endless, and is read only when the program needs a byte, up to 64 KB at a time. If a read fails, the run ends there with exit code 2 and no report, so a run that never reads doesn't notice. An `--input` that can't be opened, or names a folder, is refused before the run.
- A byte program is refused if a routine's name is an earlier routine's, a device's or a register's, even one that's spelled as `r01`. The message gives the first such name, unless the file is damaged before that routine ends. `r16` and `add` are allowed.
- A byte program that's cut between two routines is accepted, as a shorter program.
- In source, a constant can only use names that are defined above it.
- A shift uses the low 5 bits of its count.
