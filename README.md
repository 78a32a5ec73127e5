# fetchahead

Shows why guessing future memory reads speeds up one routine and slows another. It runs a byte program on an invented processor whose prefetcher learns each load's strides and repeating patterns. For every load, it reports how many guesses were timely, late, unused or harmful.

    stet build -o fetchahead
    ./fetchahead run examples/two_routines.asm

The program's own output comes first, and then the report, which begins:

    4294836224
    193814784

    Cycles in each routine
    routine    instructions  no guesses  - saved  + crowding  + bus   = cycles  change
    main                  6           6        0           0      0          6      0%
    fill            196,611     606,211        0           0      0    606,211      0%
    sum_array       262,148     671,748  409,452           0      0    262,296  -61.0%
    look_up          74,004     318,904        0       4,100      1    323,005   +1.3%
    (all)           532,769   1,596,869  409,452       4,100      1  1,191,518  -25.4%

    Guesses made by each load
    load         issued  timely  late  unused  harmful  dropped  reach  back-offs  pattern
    sum_array+3   4,099   4,094     1       4        0        0      4          0  +4
    look_up+8       103       0     0      62       41        0      0          4  +64
    look_up+17        0       0     0       0        0        0      2          0  none

Guessing takes 61% off `sum_array`. In `look_up`, the load at `look_up+8` sees a stride that ends as soon as it's learned, and its guesses push out the table that `look_up+17` reads. It backs off, so the routine loses only 1.3%. With `--fixed` it can't back off, and the routine loses 56.5%.

    ./fetchahead run examples/two_routines.asm --fixed
    ./fetchahead run examples/two_routines.asm --trace 40 --trace-from 880000
    ./fetchahead assemble examples/patterns.asm -o patterns.bin
    ./fetchahead list patterns.bin
    echo A | ./fetchahead run patterns.bin --input - --latency 200 --interval 40

`run --help` lists the options. The exit code is 0 if the program halts, 1 if it faults or reaches `--max-steps`, 2 for a bad file or option, and 3 if output can't be written.

## Finding a costly load, and reining it in
On a slow bus, `look_up` loses 3.5%. The report shows that nearly all of that falls on `look_up+17`, which never guesses. `--blame` adds a table of whose guesses did it:

    ./fetchahead run examples/two_routines.asm --interval 100 --blame

    Whose guesses saved or cost cycles
    load         access         saved  crowding    bus       net
    look_up+8    (all)              0     3,878  5,769    +9,647
    look_up+8    look_up+17         0     3,878  5,769    +9,647
    sum_array+3  (all)        262,068       100  1,412  -260,556
    sum_array+3  look_up+17         0       100  1,195    +1,295
    sum_array+3  look_up+8          0         0    217      +217
    sum_array+3  sum_array+3  262,068         0      0  -262,068

Each load has a row of totals, and then a row for each load or store that it saved or cost anything. *Net* is crowding + bus - saved, and the highest comes first. So the suspect is `look_up+8`, which cost 9,647 cycles and saved none. To test that, stop it guessing, and leave the other loads as they are:

    ./fetchahead run examples/two_routines.asm --interval 100 --blame --reach-for look_up+8=0

    Whose guesses saved or cost cycles
    load         access         saved  crowding    bus       net
    sum_array+3  (all)        262,068       100  1,412  -260,556
    sum_array+3  look_up+17         0       100  1,195    +1,295
    sum_array+3  look_up+8          0         0    217      +217
    sum_array+3  sum_array+3  262,068         0      0  -262,068

Now `look_up` loses 0.5%, all of it to guesses that `sum_array` left behind.

**Net is an account of this run, and no forecast.** Once one load stops guessing, another may take over its lines. If two loads read the same array, the first can get all the credit, and yet stopping it costs little, since the second then guesses those lines. So run again, and compare the cycles.

`--reach-for NAME=N` may be repeated, and needs no `--blame`. NAME is a load, or a routine for all of its loads, and a load's own name wins. N is from 0 to 262144, and takes the place of `--reach` for those loads, even if it's higher. So `--reach 0 --reach-for sum_array=16` lets only that routine guess. At 0 a load never guesses, but it still learns its pattern and can use other loads' guesses. A NAME that matches no load or is given twice is refused.

## Leaving out a warm-up
A run starts with an empty cache, which can hide how a hot loop behaves. examples/hot_loop.asm makes eight passes over a 16 KiB table, and reports a gain of 62.8%. All of that comes from the first pass, which takes 773 instructions. The other seven lose:

    ./fetchahead run examples/hot_loop.asm --warm-up 773

    Warm-up: 773 instructions, 3,533 cycles

    Cycles in each routine
    routine  instructions  no guesses  - saved  + crowding  + bus  = cycles  change
    main            5,405       5,405        0       2,879      0     8,284  +53.3%
    (all)           5,405       5,405        0       2,879      0     8,284  +53.3%

With `--warm-up N`, the first N instructions run and print as usual, and the run goes on with whatever is cached and whatever the loads have learned. But the tables, `--blame`'s too, count only the rest of it. The first line gives the instructions and cycles that the warm-up really took, which add up with the `(all)` row to those of the whole run. If the run ends within the warm-up, every count in the tables is 0. N is 0 by default, which prints no such line.

- *Reach* and *pattern* are still as they stood at the end.
- `--max-steps`, `--trace` and `--trace-from` still count from the start. To list only the events after the warm-up, give its cycles to `--trace-from`.
- A guess that was issued in the warm-up is left out, and so is its outcome, even if that comes later. What it saves or costs a later access is counted, so `--blame` may charge a load that shows no guess issued.

## Reading the report
A load is named by its place in its routine, counting from 0. Each issued guess gets whichever of these outcomes happens first:

| Outcome | Meaning |
|-|-|
| timely | Its line had arrived when a load or a store asked for it. |
| late | Its line was still on its way then. |
| harmful | It was the oldest guess with no outcome in a cache set, when the program missed a line of that set that it would have hit with no guessing. |
| unused | It was evicted first, or the run ended. |

A *dropped* guess never reached the bus. *Reach* and *pattern* are as they stood when the run ended.

A second cache that never guesses runs beside the real one, and gives the *no guesses* columns. Three more columns account for the whole difference in cycles, for each routine and for each load and store:

| Column | Cycles that were | `--blame` charges the load whose guess |
|-|-|-|
| saved | saved where a miss became a hit, or a shorter miss | brought the line or is bringing it, even if that guess was counted harmful |
| crowding | lost where a hit became a miss | the miss makes harmful, or else arrived first of those that are still unused in the set |
| bus | lost where a miss took longer, since a guess had just taken the bus | last started on the bus before the miss |

## The memory unit
- **Time.** An instruction takes one cycle, and a load or a store that misses stalls until its line arrives.
- **The cache** has `--sets` (64) sets of `--ways` (4) lines of 64 bytes, and evicts the least recently used.
- **The bus** starts at most one line every `--interval` (10) cycles, which arrives `--latency` (100) cycles later. Up to `--queue` (16) guesses wait for it in order, behind any real request.
- **Learning.** Each load remembers the last 16 differences between its addresses. Once a run of 1 to 16 differences has come twice in a row, the load follows it ahead, and guesses the lines that it crosses, until the pattern breaks.
- **Reach** is how many lines ahead a load guesses. Its limit is `--reach` (16), or the load's `--reach-for`. It starts at 2, or at the limit if that's lower, and is reviewed after every 16 outcomes. It's halved if 4 were harmful or fewer than 8 were used. If not, but the load has overflowed, it's halved too, unless it's 1, where it stays. Either halving is a *back-off*. Otherwise it's doubled, up to the limit, if 12 were used and more were late than harmful. At 0 the load pauses for a number of its reads of RAM, and then tries again unless its limit is 0. Reads of `input` don't count. A used guess is left out of the review if its line would have been a hit with no guessing, since it only brought back what guesses had pushed out.
- **Overflow.** A load has overflowed if one of its guesses was dropped because the queue was full, since its last review or the run's start. A drop isn't an outcome, so it brings no review any sooner.

### The limits of backing off
A load can go on costing more than it saves, in two ways. `--blame` shows both, and `--reach-for` stops them.
- **A review counts guesses and not cycles.** Up to 3 harmful guesses in 16 pass, though each can cost a miss for every way of its set, and a paused load does harm again each time that it retries. 2,000 passes over a 16 KiB array, a line at a time, lose 9% by default, and 655% with `--sets 1 --ways 256`. A loss can be large on the default hardware too: examples/lasting_loss.asm still loses 41% in its second ten million instructions.
- **A wrong guess isn't counted until it's evicted or does harm.** So in a large cache, a load can waste a slow bus and never back off.

**A load may keep a long reach while many of its guesses go unused,** since so many outcomes are left out of its review after a rise. In 2,000,000 instructions with `--reach 256 --queue 256`, examples/long_reach.asm leaves 39% of its guesses unused, and ends with a reach of 128.

A load can also know its pattern, hardly guess and always miss. **A line that's cached when a load looks ahead isn't tried again,** even if it's evicted before the load gets there. Then the load has no outcomes, so its reach never adapts, but a lower limit can help. In 2,000,000 instructions, the first load of examples/evicted_later.asm issues 83 guesses, misses 285,687 times and gains next to nothing. The same run gains 80% with `--reach 4`.

## Writing programs
There are 16 registers of 32 bits. `r0` is always 0, and `call` leaves its return address in `r15`. Arithmetic is unsigned, and wraps.

| Instruction | What it does |
|-|-|
| `set a, value` | Sets register a. |
| `add a, b, value` | a = b + value. Likewise `sub mul div rem and or xor shl shr`. |
| `load a, [address]`, `store a, [address]` | Moves an aligned little-endian word. `loadb` and `storeb` move a byte. |
| `beq a, b, label` | Jumps if a = b. Likewise `bne blt bge`. |
| `jump label`, `call label`, `ret`, `halt` | |

A value is a sum of numbers, names and at most one register, such as `r2 + table - 0x40`. An address may have two registers. `name = 64` defines a constant, `name:` begins a routine, `.name:` is a label inside one, and `;` begins a comment. The program starts at its first instruction. src/program.stet describes its bytes.

Code is kept apart from the 16 MiB of RAM, which starts as zeros. Three uncached devices follow RAM, and any other address faults:

| Name | Address | What it does |
|-|-|-|
| `input` | 0x1000000 | A load takes the next byte of `--input`, or -1 at its end. |
| `output` | 0x1000004 | A store writes a byte. |
| `print` | 0x1000008 | A store writes a decimal number and a newline. |

A run only waits for input at a load of `input` that has no byte to take. All its output is printed by then, so a program can prompt. It goes on once a byte comes, or the input ends.

Its speed depends on how often loads miss and guess. With the default hardware, a loop with no loads runs about 500 million instructions a second, one that reads a new line from each of four arrays about 20 million, and one with thirty such loads about 12 million. Ways and lines in flight are searched one by one, so thousands of either make it much slower: reading all of RAM takes seconds with 4,096 ways, and minutes with 262,144. A long queue doesn't slow it. `--blame` takes about 500 bytes for each row of its table, and `--trace` holds about 300 bytes for each event until the run ends.

## What's proved, and what's tested
These rules are proved for any run in which the emulator itself doesn't crash. The proofs are about the counts that the emulator keeps. Adding them up by routine or by load, and printing them, are only tested.

| Proved | Only tested |
|-|-|
| No guess faults, touches a device or changes a result. The registers, RAM, unread input, faults and output are those of the processor running alone. | What the instructions do, reading the input and printing the output. |
| The processor only stops for input at a load of `input` that has no byte to take, before the input's end. | That the command waits only then, with all its output printed, and that when the bytes come changes nothing. |
| The bus never starts a guess while a real request is waiting. Every stall is shorter than the latency plus the interval. | The exact stall. |
| No line has two requests at once, whether they're waiting or on their way. | That a cached line isn't guessed, and that a long queue doesn't slow a run. |
| When the run ends, each load's four outcomes add up to the guesses that it issued after any warm-up. A guess stays with the load that it was queued for. | That it's queued for the right load, which outcome it gets, and that a guess from the warm-up gets one. |
| An outcome changes a reach only at a review, by the rule under "The memory unit". A reach never passes its limit, and never changes with `--fixed`. | That the load's outcomes reach its review, which of them are left out, and that its guesses keep within its reach. |
| Once an overflow is noted for a load, its next review doesn't raise its reach. A load only pauses at a review in which 4 guesses were harmful or fewer than 8 were used, and so never for drops alone. | That a full queue, and no other drop, is noted as an overflow. |
| Without `--fixed`, a load whose reviews see only harmful guesses ends up paused. Unless its limit is 0, it tries again with a reach of 1 after at most 16,384 more of its reads of RAM. | That each such read is counted, and no read of `input`, and each pause's length. |
| An access's *no guesses* stall depends only on the cache's shape, the latency and the lines that the program has used. With `--reach 0` and no `--reach-for` above 0, that's its real stall. | Which lines a cache holds, the counts of misses, and the split into saved, crowding and bus. |
| What `--blame` charges for an access adds up to exactly that access's saved, crowding and bus. That there's a load to charge isn't proved, but is checked at every charge. | Which load is charged, and that `--blame` changes nothing else. |
| A load whose limit is 0 issues no guess, and is charged nothing. | That it still learns, and uses other loads' guesses. |
| `--reach-for` picks the N that's given for a load's own name, or else for its routine's. A NAME that fits no load is refused, and one that fits is matched. | That the load then has that N as its limit, or `--reach` if it has none. Also reading `NAME=N`, refusing a repeat, and finding each load's name. |
| The instructions' counts add up to the steps taken. Every stalled cycle is counted once, for a load, a store or the warm-up. | Taking the warm-up's share out of each instruction's count. |
| The warm-up has exactly `--warm-up` instructions. A run with no more than that is all warm-up, and counts no miss, guess, back-off or charge. Ending a warm-up doesn't change the processor or the cycles so far. | That a warm-up changes no output, cached line, later stall, event, reach or pattern. Also whether a guess or a back-off falls in the warm-up or after it. |
| A run takes at most `--max-steps` instructions, and exactly that many if it's stopped. Its hardware is built with the values of `--sets`, `--ways`, `--latency`, `--interval`, `--queue` and `--fixed`. | Reading the command line, and the defaults. |

It's also proved that no file can crash the reader of byte programs, and that it never accepts two routines with one name. That it accepts just the programs whose listings assemble is only tested.

Nothing is proved of the trace, the patterns that loads learn or the assembler. Besides examples, the tests use plain versions that call none of the emulator's code:
- Random code runs on a plain processor, a step at a time.
- Random accesses run on a memory unit that ticks through every cycle, which gives each stall, outcome, reach, pattern, charge and event.
- Random programs run through the whole command with random options. Every cell of the report and the trace has to match, and the *no guesses* columns have to match a second run with guessing off. Some get their input in random pieces, and have to wait just where the plain processor runs out.

Those last two are also run with a warm-up, which the plain versions only strike from their records afterwards. Random programs are run with a warm-up and without, and have to have the same output, exit code, events, reaches and patterns, and the same instructions and cycles in all.

Backing off isn't proved to make guessing pay. It's tested, on random loops over data that fits in the cache, that a load which gains nothing soon pauses if it keeps wasting guesses.

Two reports are also worked by hand, six come from the request for `--blame` and `--reach-for`, seven from that for `--warm-up` and five from that about the queue, and the samples on this page are compared with the tool's output.

Indexes and counters in the rest of the program are checked as it runs, and a failed check ends it with exit code 101.
