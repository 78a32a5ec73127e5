# Reviews

## 2027-01-09, at 7555d55
One bug, which is only of speed. I found no wrong answer, panic or lost data.

### What I tried
- About 8,000 random loops, with random hardware and limits, and with warm-ups that end at the first instruction, the last and between. A separate script replayed each trace against README.md's rules for the bus and the cache, and worked out the tables' counts and `--blame`'s charges from it. All matched. It took what's guessed, and when a reach changes, from the trace.
- About 5,700 more loops on the default hardware, to find where backing off fails.
- Malformed and extreme options, and odd source: a byte order mark, CR LF, comments that look like code, and names that look like registers or instructions.
- A byte program cut at every length, links to the source and to `--out`, a full disk, pipes that stall for two minutes, signals, and piping `assemble` and `list` into each other.

### Bug: a long queue makes a short run take minutes
This reads all of RAM ten times, in 7.9 million instructions:

    main:
      set r2, input
      set r4, 10
    .pass:
      set r1, 0
    .line:
      load r3, [r1]
      add r1, r1, 64
      blt r1, r2, .line
      sub r4, r4, 1
      bne r4, r0, .pass
      halt

| Options for `run` | Time |
|-|-|
| none | 0.3 s |
| `--reach 4096 --queue 4096` | 9 s |
| `--reach 32768 --queue 32768` | 61 s |
| `--reach 262144 --queue 262144` | 308 s |

Each should take seconds at most, since all four issue the same 2,621,410 guesses and report the same cycles. The values are allowed, and the last pair is how an engineer would ask what happens with no limits. README.md warns only of thousands of ways or of lines in flight, and these runs have 4 ways and about 10 lines in flight.

### For the owner to decide
These follow the rules in README.md and NOTES.md, but could hurt a user.

1. **Should a load get another chance at a line that was cached when it looked ahead?** It doesn't, so it can miss every time with a pattern that it knows. It then has no outcomes, so its reach never adapts. With `--max-steps 2000000`, the first load below stays at a reach of 8, issues 83 guesses and misses 285,687 times. The run gains 0.0%, but gains 80% with `--reach 4`. The report shows no drops and little harm, so nothing in it says why.

        main:
          load r3, [r1 + 0x200000]
          add r1, r1, 1024
          rem r1, r1, 16384
          load r3, [r2 + 0x400000]
          add r2, r2, 1024
          rem r2, r2, 8192
          jump main

2. **Is a lasting loss of 41% on the default hardware acceptable?** README.md's only figure for that hardware is 9%. With `--max-steps 20000000 --warm-up 10000000`, this loses 41.3%, though its first load backs off 3,043 times after the warm-up.

        main:
          set r4, 64
        .walk:
          load r3, [r1]
          add r1, r1, 256
          rem r1, r1, 16448
          sub r4, r4, 1
          bne r4, r0, .walk
          load r3, [r2 + 0x400000]
          add r2, r2, 8
          jump main

3. **Should a wrong guess count before it's evicted?** Reading three lines from each of 20,000 random records with `--interval 100` loses 0.4%. With `--sets 65536` too, it loses 49.5% and never backs off.
4. **Should a run wait for input that it may never read?** With `--input -` on an open pipe that's silent, a program that only prints 7 and halts prints nothing, and waits. So a program can't prompt for its input.
5. **Should a byte program say where it ends?** One that's cut between two routines is accepted. `list` prints the part that's left and exits with 0, and `run` reports a fault in the program, not a damaged file.
