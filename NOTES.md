# Notes

## Rules that must always hold
1. A guess never faults or touches a device.
2. Guessing never changes a program's result.
3. A waiting real request always goes ahead of a waiting guess.
4. Every issued guess is counted in exactly one outcome, for the load that made it. The report has both the guess and its outcome, or neither if it was issued in the warm-up, even if its outcome came later.
5. A line that's already on its way isn't requested again.
6. A load whose guesses crowd out useful data backs off.
7. The cycles reported for "without guesses" are what the program really takes with guessing off.
8. For every load and store, the `--blame` rows that name it as the access add up to exactly its saved, crowding and bus. No cycle is charged twice or left out.
9. `--blame` only adds its table to what a run prints.
10. A load whose limit is 0 issues no guess, and is charged nothing.
11. A warm-up changes only what's reported. The program's output, the exit code, the events, and each load's final reach and pattern are the same with it as without.
12. The warm-up's instructions and cycles, added to those of the routines' `(all)` row, are exactly those of the same run without `--warm-up`.
13. No review raises the reach of a load that has overflowed, and drops alone never pause a load.
14. The output and the report depend on the input's bytes, never on when they arrive or in what pieces.
15. Whatever `list` prints, `assemble` accepts.

## Other rules that a user would notice
- A guess is harmful if it's still unused and taking up room in a cache set when the program misses a line of that set that it would have hit with no guessing. A wrong guess that only delays a real request on the bus is unused, and the delay is reported in cycles.
- A guess's first outcome stands, so one that does harm and is used afterwards is harmful.
- A guess is issued when it starts on the bus. One that never gets that far is dropped, and has no outcome.
- A review counts guesses and not cycles.
- A used guess that brought back a crowded-out line is left out of the review, whichever load crowded it out.
- A wrong guess has no outcome until it's evicted, does harm or the run ends.
- Only loads guess. A store fetches its line as a load does, and can use a load's guess.
- Fetching instructions, using a device and writing back an evicted line take no extra cycles and no bandwidth.
- A routine's cycles leave out those of the routines that it calls.
- A load that reads the same address twice in a row learns nothing from the second time.
- A load keeps its pattern until it breaks. If several fit then, the one that has held for the most differences wins, and then the shortest.
- Reach counts each step into another line, so a pattern that goes back and forth between two lines uses it up without getting further.
- A load follows its pattern at most 8 differences further each time that it runs, so a short stride takes a while to get to its full reach.
- A line that's cached, waiting, on its way or outside RAM isn't guessed, and isn't counted as dropped.
- A guess is dropped if the queue is full, if a real request wants its line while it's waiting, or if the run ends first.
- Every guess goes through the queue, even if the bus is free, so `--queue 0` drops them all.
- A real request wins the bus even in the cycle that it's made. It can't interrupt a guess that has started.
- One harmful guess can cost several misses, and it stays in the cache.
- After a review raises a load's reach to N, its next N outcomes are left out of its review. Until they've all come, a full queue doesn't make it overflow.
- An overflow in the warm-up counts at the load's next review, even if that comes after the warm-up.
- A pause lasts for 256 of the load's reads of RAM, and doubles with each pause up to 16,384, until a review doesn't back off. The load starts again with a reach of 1.
- Guesses that are left when the run ends don't change any reach.
- `--blame` charges saved cycles to the load whose guess brought or is bringing the line, even a harmful guess, and bus cycles to the load whose guess last started before the miss.
- It charges a crowded-out miss's whole stall to the load whose guess the miss makes harmful, or else to that of the set's oldest guessed line that's still unused. That holds even if a guess is bringing the line back, or the miss also waits for the bus.
- `--reach-for NAME=N` stands in for `--reach` at a load, or at every load of a routine. A load's own name wins, in either order.
- NAME has to be spelled as the report has it, so `scan+05` matches nothing. A NAME is refused if it's given twice, even with the same N. A routine's name is accepted even if all its loads have their own.
- A warm-up of C cycles is cycles 0 to C - 1. A guess that's issued or dropped, or a back-off, is counted if it happens in cycle C or later, even if the guess was queued in the warm-up.
- A guess from the warm-up still counts in its load's review. What it saves or costs a later access is reported, and `--blame` charges it to its load, which may show no guess issued.
- A run has ended within the warm-up if no instruction finishes after it, whether it halts, faults or is stopped. Then the guesses that are left aren't counted either.
- A program that faults or is stopped still gets its report, with any `--blame` table. The instruction that faulted isn't counted.
- Dividing by zero, an unaligned word, using a device the wrong way round and running past the last instruction are faults. A shift uses the low 5 bits of its count.
- An interrupted run gets no report, so a program that never halts needs `--max-steps`.
- `--input` may be endless. It's read only when the program needs a byte, up to 64 KB at a time. If a read fails, the run ends there with exit code 2 and no report, so a run that never reads doesn't notice. An `--input` that can't be opened, or names a folder, is refused before the run.
- `halt` counts as an instruction. If it's the last one that `--max-steps` allows, the program has halted, and wasn't stopped.
- `run` and `list` read a file as source if its name ends in `.asm`, and otherwise as a byte program.
- A byte program is refused if a routine's name is an earlier routine's, a device's or a register's, even one that's spelled as `r01`. The message gives the first such name, unless the file is damaged before that routine ends. `r16` and `add` are allowed.
- A byte program that's cut between two routines is accepted, as a shorter program.
- A constant can only use names that are defined above it.
