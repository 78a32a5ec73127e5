# Notes

## Open questions about the spec
- **What makes a guess harmful?** SPEC.md doesn't say. Here, a guess is harmful if it's still unused and taking up room in a cache set when the program misses a line of that set that it would have hit with no guessing. A wrong guess that only delays a real request on the bus is unused, and the delay is reported in cycles.
- **What if a guess does harm, and is used afterwards?** It may have only one outcome, so the first one stands. A stream that runs beside a busy array can thus have 40% of its guesses called harmful, and back off, though it uses them all. The alternative is to settle a guess only when it's used or evicted.
- **When is a guess issued?** When it starts on the bus. One that never gets that far is reported as dropped, and has no outcome.
- **Should a review weigh the cycles that a guess cost?** It counts guesses, so up to 3 harmful ones in 16 pass, though each can cost a miss for every way of its set, and a paused load does harm again each time that it retries. 2,000 passes over a 16 KiB array, a line at a time, lose 9% by default, 40% with `--sets 16 --ways 16`, and 655% with `--sets 1 --ways 256`. The alternative is to back off as soon as a load has cost more than it saved.
- **Should a load be credited for mending another load's harm?** A guess that brings back a crowded-out line is left out of the review, whichever load crowded it out. So some loops that share a nearly full cache run slower than they could. The alternative is to remember whose guess evicted each line.
- **Should a wrong guess count before it's evicted?** Until then it has no outcome, so in a large cache a load can waste the bus and never back off. With `--interval 100`, reading three lines from each of 20,000 random records loses 0.4% in the default cache, and 42% in one of 16 MiB. The alternative is to call a guess unused after some time.
- **Should an interrupted run get its report?** It doesn't, so a program that never halts needs `--max-steps`.

## Rules that must always hold
1. A guess never faults or touches a device.
2. Guessing never changes a program's result.
3. A waiting real request always goes ahead of a waiting guess.
4. Every issued guess is counted in exactly one outcome, for the load that made it.
5. A line that's already on its way isn't requested again.
6. A load whose guesses crowd out useful data backs off.
7. The cycles reported for "without guesses" are what the program really takes with guessing off.

## Other rules that a user would notice
- Only loads guess. A store fetches its line as a load does, and can use a load's guess.
- Fetching instructions, using a device and writing back an evicted line take no extra cycles and no bandwidth.
- A routine's cycles leave out those of the routines that it calls.
- A load that reads the same address twice in a row learns nothing from the second time.
- A load keeps its pattern until it breaks. If several fit then, the one that has held for the most differences wins, and then the shortest.
- Reach counts each step into another line, so a pattern that goes back and forth between two lines uses it up without getting further.
- A load follows its pattern at most 8 differences further each time that it runs, so a short stride takes a while to get to its full reach.
- A line that's cached, waiting, on its way or outside RAM isn't guessed, and isn't counted as dropped.
- A guess is dropped if the queue is full, if a real request wants its line while it's waiting, or if the run ends first.
- Every guess goes through the queue, even if the bus is free, so `--queue 0` drops them all.
- A real request wins the bus even in the cycle that it's made. It can't interrupt a guess that has started.
- One harmful guess can cost several misses, and it stays in the cache.
- After a review raises a load's reach to N, its next N outcomes are left out of its review.
- A pause lasts for 256 runs of the load, and doubles with each pause up to 16,384, until a review doesn't back off. The load starts again with a reach of 1.
- Guesses that are left when the run ends don't change any reach.
- A program that faults or is stopped still gets its report. The instruction that faulted isn't counted.
- Dividing by zero, an unaligned word, using a device the wrong way round and running past the last instruction are faults. A shift uses the low 5 bits of its count.
- A program that never halts runs until it's interrupted, with no report, unless `--max-steps` is given.
- `--input` may be endless. It's read ahead of the program, so the run waits for a pipe or a terminal until it has 16,384 unread bytes, a byte for each step that's left, or the input's end. If a read fails partway, the run ends with exit code 2 and no report.
- `halt` counts as an instruction. If it's the last one that `--max-steps` allows, the program has halted, and wasn't stopped.
- `run` and `list` read a file as source if its name ends in `.asm`, and otherwise as a byte program.
- A byte program from elsewhere may repeat a routine's name, or use one such as `r1` or `print`. It runs, but its listing won't assemble.
- A constant can only use names that are defined above it.
