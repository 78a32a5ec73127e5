# Reviews

## 2027-01-09, at 7555d55
One bug, which is only of speed. I found no wrong answer, panic or lost data.

### What I tried
- About 8,000 random loops, with random hardware and limits, and with warm-ups that end at the first instruction, the last and between. A separate script replayed each trace against README.md's rules for the bus and the cache, and worked out the tables' counts and `--blame`'s charges from it. All matched. It took what's guessed, and when a reach changes, from the trace.
- About 5,700 more loops on the default hardware, to find where backing off fails.
- Malformed and extreme options, and odd source: a byte order mark, CR LF, comments that look like code, and names that look like registers or instructions.
- A byte program cut at every length, links to the source and to `--out`, a full disk, pipes that stall for two minutes, signals, and piping `assemble` and `list` into each other.

### Bug: a long queue makes a short run take minutes
This reads all of RAM ten times, in 7.9 million instructions:

    main:
      set r2, input
      set r4, 10
    .pass:
      set r1, 0
    .line:
      load r3, [r1]
      add r1, r1, 64
      blt r1, r2, .line
      sub r4, r4, 1
      bne r4, r0, .pass
      halt

| Options for `run` | Time |
|-|-|
| none | 0.3 s |
| `--reach 4096 --queue 4096` | 9 s |
| `--reach 32768 --queue 32768` | 61 s |
| `--reach 262144 --queue 262144` | 308 s |

Each should take seconds at most, since all four issue the same 2,621,410 guesses and report the same cycles. The values are allowed, and the last pair is how an engineer would ask what happens with no limits. README.md warns only of thousands of ways or of lines in flight, and these runs have 4 ways and about 10 lines in flight.

### For the owner to decide
These follow the rules in README.md and NOTES.md, but could hurt a user.

1. **Should a load get another chance at a line that was cached when it looked ahead?** It doesn't, so it can miss every time with a pattern that it knows. It then has no outcomes, so its reach never adapts. With `--max-steps 2000000`, the first load below stays at a reach of 8, issues 83 guesses and misses 285,687 times. The run gains 0.0%, but gains 80% with `--reach 4`. The report shows no drops and little harm, so nothing in it says why.

        main:
          load r3, [r1 + 0x200000]
          add r1, r1, 1024
          rem r1, r1, 16384
          load r3, [r2 + 0x400000]
          add r2, r2, 1024
          rem r2, r2, 8192
          jump main

2. **Is a lasting loss of 41% on the default hardware acceptable?** README.md's only figure for that hardware is 9%. With `--max-steps 20000000 --warm-up 10000000`, this loses 41.3%, though its first load backs off 3,043 times after the warm-up.

        main:
          set r4, 64
        .walk:
          load r3, [r1]
          add r1, r1, 256
          rem r1, r1, 16448
          sub r4, r4, 1
          bne r4, r0, .walk
          load r3, [r2 + 0x400000]
          add r2, r2, 8
          jump main

3. **Should a wrong guess count before it's evicted?** Reading three lines from each of 20,000 random records with `--interval 100` loses 0.4%. With `--sets 65536` too, it loses 49.5% and never backs off.
4. **Should a run wait for input that it may never read?** With `--input -` on an open pipe that's silent, a program that only prints 7 and halts prints nothing, and waits. So a program can't prompt for its input.
5. **Should a byte program say where it ends?** One that's cut between two routines is accepted. `list` prints the part that's left and exits with 0, and `run` reports a fault in the program, not a damaged file.

## 2027-01-09, a second review, at 3f1f179
No new bug. I found no wrong count, panic or lost data. One figure in README.md is too high, and there are four more questions for the owner. No code has changed since the first review, so its bug and questions stand.

### What I tried
- What's guessed and when a reach changes, which the first review took from the trace. I wrote a model of learning, reviews, pauses, the cache and the bus, with the code and both pages in hand, and ran 3,000 random programs through it and the tool. They had patterns of up to 19 differences, repeated addresses, both ends of RAM, and random hardware and limits, and 1,312 backed off. The total cycles and every cell of the table of guesses matched.
- 51 everyday loops, each at eight settings of reach: up to 8 arrays at once, columns, one load that serves several arrays, and multiplying and transposing matrices.
- 600 mixes of a stream, short records and a hot table, comparing each load's net in `--blame` with what stopping it really does. They never differed by more than 3% of the run's cycles.
- 65 control, space and other odd characters at 13 places in source, and 32 odd numbers and registers.
- Input from a terminal, a folder, and closed and non-blocking streams, and 30 MB of random bytes through two runs in a pipe. Also `--out` to a hard link, a named pipe and `/dev/stdout`, and file names that aren't UTF-8.
- Source with 500,000 loads, routines or constants, which took at most 2 s, and a trace of 13 million events.

### README.md overstates the speed
It says "about 75 to 500 million instructions a second" on the default hardware. A loop with no loads did run 490 million here, but the four arrays in question 6 ran 22 million, and 30 such loads ran 13 million.

### For the owner to decide
The numbers go on from the first review's.

6. **Should dropped guesses count in a load's review?** They don't, so a reach can grow until the queue overflows, and stay there. This reads four arrays on the default hardware. With `--max-steps 2000000`, every load ends at a reach of 16 and never backs off, 30% of the guesses are dropped, and it takes 38.0 million cycles. With `--reach 4` or `--queue 64` it takes 11.4 million. So adapting makes it 3.3 times slower than a reach that it passed on the way. "The limits of backing off" doesn't mention this.

        main:
          load r2, [r1]
          load r2, [r1 + 0x100200]
          load r2, [r1 + 0x200400]
          load r2, [r1 + 0x300600]
          add r1, r1, 64
          and r1, r1, 0xfffff
          jump main

7. **Should a load keep a long reach while most of its guesses go unused?** With `--max-steps 2000000`, this gains 89.2%. With `--reach 256` too, it gains 12.8%, and 87% of its issued guesses are unused. It backs off 1,982 times, but in the stretch that I traced its reach only went from 256 to 128 and back. NOTES.md does say that N outcomes are left out after a rise to N.

        main:
          load r2, [r1]
          add r1, r1, 4160
          and r1, r1, 0xfffff
          jump main

8. **Should a long trace be held in memory?** It takes about 300 bytes an event, and README.md gives only the cost of `--blame`. Asking for every event of the first review's RAM loop, by `--trace 100000000`, takes 4.0 GB for a run that otherwise takes 13 MB and 0.3 s. A run ten times as long would need about 40 GB, and no table is printed until the whole report is built.
9. **Does reading `input` count as a run of a paused load?** The report's *runs* counts it, but the pause doesn't. I paused the load of a shared routine, `get: load r2, [r1]`, and then pointed it at `input`. After 249,874 runs its reach was still 0, though README.md says that it tries again within 16,384. That cost no cycles here, so "reads of RAM" in both pages may be all that's needed.
