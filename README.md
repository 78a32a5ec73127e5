# fetchahead

fetchahead shows why guessing future memory reads speeds up one routine and slows another. It runs a small program on an invented processor, and reports how many cycles the guesses saved or cost, and where.

The processor's prefetcher watches the addresses that each load instruction reads. Once it sees a pattern, it *guesses* which 64-byte *lines* of memory the load will want next, and fetches them into the cache early. A good guess saves a wait. A bad one takes time on the memory bus, and can push useful data out of the cache.

A load's *reach* is how many lines ahead it guesses. The reach grows while the guesses are useful but arrive late. It's halved when they go badly, which is called a *back-off*.

## Running it
Build the command, and run an example:

    stet build -o fetchahead
    ./fetchahead run examples/two_routines.asm

The program prints two numbers, and then comes the report, which begins with these two tables:

    4294836224
    193814784

    Cycles in each routine
    routine    instructions  no guesses  - saved  + crowding  + bus   = cycles  change
    main                  6           6        0           0      0          6      0%
    fill            196,611     606,211        0           0      0    606,211      0%
    sum_array       262,148     671,748  409,452           0      0    262,296  -61.0%
    look_up          74,004     318,904        0       4,100      1    323,005   +1.3%
    (all)           532,769   1,596,869  409,452       4,100      1  1,191,518  -25.4%

    Guesses made by each load
    load         issued  timely  late  unused  harmful  dropped  reach  back-offs  pattern
    sum_array+3   4,099   4,094     1       4        0        0      4          0  +4
    look_up+8       103       0     0      62       41        0      0          4  +64
    look_up+17        0       0     0       0        0        0      2          0  none

The first table shows that guessing takes 61% off `sum_array`, and adds 1.3% to `look_up`. The second shows why. Nearly all the guesses of the load at `sum_array+3` arrive in time. But the load at `look_up+8` sees a stride that ends as soon as it's learned, and its guesses push out data that `look_up+17` reads. It backs off four times, which keeps the loss small. With `--fixed` no load can back off, and `look_up` loses 56.5%:

    ./fetchahead run examples/two_routines.asm --fixed

To see the misses and guesses one by one, ask for a trace. This adds the first 40 events from cycle 880,000 on:

    ./fetchahead run examples/two_routines.asm --trace 40 --trace-from 880000

`./fetchahead run --help` lists all the options. The exit code is 0 if the program halts, 1 if it faults or reaches `--max-steps`, 2 for a bad file or option, and 3 if output can't be written. A program that faults or is stopped by `--max-steps` still gets its report. A run that's interrupted doesn't, so give `--max-steps` to a program that never halts.

## Reading the report
A load or a store is named by its place in its routine, counting from 0, so `sum_array+3` is the fourth instruction of `sum_array`.

**The first table** gives each routine's cycles, without those of the routines that it calls. A second cache that never guesses runs beside the real one, and gives the *no guesses* column. Three more columns account for the whole difference:
- *Saved* cycles are those gained where a miss became a hit, or a shorter miss.
- *Crowding* cycles are those lost where a hit became a miss.
- *Bus* cycles are those lost where a miss took longer, because a guess had just taken the bus.

**The second table** says what became of each load's guesses. A guess is *issued* when it starts on the bus. It then gets one outcome, which is whichever of these happens first:

| Outcome | Meaning |
|-|-|
| timely | Its line had arrived when a load or a store asked for it. |
| late | Its line was still on its way when a load or a store asked for it. |
| harmful | The program missed a line that it would have hit with no guessing, and this was the oldest guess with no outcome in that line's cache set. |
| unused | Its line was evicted, or the run ended. |

A *dropped* guess never reached the bus, and has no outcome. That happens if the queue for the bus is full, if a real request wants its line while it's waiting, or if the run ends first. The *reach* and the *pattern* are as they stood when the run ended.

**The third table** has a row for each load and store. It gives how often that ran, how often it missed with guesses and without, and its own saved, crowding and bus cycles.

## How the memory unit works
The options' defaults are in parentheses.
- **Time.** An instruction takes one cycle. A load or a store that misses the cache stalls until its line arrives.
- **The cache** has `--sets` (64) sets, each with `--ways` (4) lines of 64 bytes. It evicts the line of a set that was least recently used.
- **The bus** starts at most one line every `--interval` (10) cycles, and the line arrives `--latency` (100) cycles later. Up to `--queue` (16) guesses wait for the bus in order, behind any real request.
- **Learning.** Each load remembers the last 16 differences between its addresses. Once a run of 1 to 16 differences has come twice in a row, the load follows that pattern ahead, and guesses the lines that it crosses, until the pattern breaks. A store never guesses, but it can use a load's guess.

### How a reach changes
Each load has a *limit* on its reach, which is `--reach` (16) unless `--reach-for` gives it its own. The reach starts at 2, or at the limit if that's lower. With `--fixed`, it's always at the limit.

Otherwise the reach is *reviewed* after every 16 outcomes of the load's guesses. A guess counts as *used* if it was timely or late. The first of these rules that fits decides:
1. If 4 or more guesses were harmful, or fewer than 8 were used, the load backs off, and its reach is halved.
2. If the load has *overflowed*, it backs off too, except that a reach of 1 stays at 1. A load has overflowed if one of its guesses was dropped because the queue was full, since its last review or the run's start.
3. If 12 or more guesses were used, and more were late than harmful, the reach is doubled, up to the limit.
4. Otherwise the reach stays as it is.

A drop isn't an outcome, so it brings no review any sooner. Two kinds of outcome are left out of a review:
- After a reach rises to N, the load's next N outcomes are left out, since those guesses had too little head start. Until they have all come, a full queue doesn't make the load overflow.
- A used guess is left out if its line would have been a hit with no guessing, since it only brought back what some load's guesses had pushed out.

A load whose reach falls to 0 *pauses* for 256 of its reads of RAM, and then tries again with a reach of 1. Reads of the `input` device don't count. Each pause is twice as long as the last, up to 16,384 reads, until a review doesn't back off.

### The limits of backing off
Backing off doesn't always make guessing pay. The next section shows how to find a load that costs more than it saves, and how to stop it.

**A review counts guesses and not cycles.** Up to 3 harmful guesses in 16 pass, though each stays in the cache and can cost a miss for every way of its set. A paused load also does harm again each time that it retries. So 2,000 passes over a 16 KiB array, a line at a time, lose 9% by default, and 655% with `--sets 1 --ways 256`. A loss can be large on the default hardware too: examples/lasting_loss.asm still loses 41% in its second ten million instructions.

**A wrong guess isn't counted until it's evicted or does harm.** So in a large cache, a load can waste a slow bus and never back off.

**A load may keep a long reach while many of its guesses go unused,** since so many outcomes are left out of its review after a rise. In 2,000,000 instructions with `--reach 256 --queue 256`, examples/long_reach.asm leaves 39% of its guesses unused, and ends with a reach of 128.

**A line that's cached when a load looks ahead isn't tried again,** even if it's evicted before the load gets there. So a load can know its pattern, hardly guess and always miss. Then it has no outcomes, and its reach never adapts, but a lower limit can help. In 2,000,000 instructions, the first load of examples/evicted_later.asm issues 83 guesses, misses 285,687 times and gains next to nothing. The same run gains 80% with `--reach 4`.

## Finding a costly load, and reining it in
On a slow bus, `look_up` loses 3.5%. The report shows that nearly all of that falls on `look_up+17`, which never guesses. `--blame` adds a table of whose guesses did it:

    ./fetchahead run examples/two_routines.asm --interval 100 --blame

    Whose guesses saved or cost cycles
    load         access         saved  crowding    bus       net
    look_up+8    (all)              0     3,878  5,769    +9,647
    look_up+8    look_up+17         0     3,878  5,769    +9,647
    sum_array+3  (all)        262,068       100  1,412  -260,556
    sum_array+3  look_up+17         0       100  1,195    +1,295
    sum_array+3  look_up+8          0         0    217      +217
    sum_array+3  sum_array+3  262,068         0      0  -262,068

Each load has a row of totals, and then a row for each load or store that it saved or cost anything. *Net* is crowding + bus - saved, and the highest comes first. So the suspect is `look_up+8`, which cost 9,647 cycles and saved none. To test that, stop it guessing, and leave the other loads as they are:

    ./fetchahead run examples/two_routines.asm --interval 100 --blame --reach-for look_up+8=0

    Whose guesses saved or cost cycles
    load         access         saved  crowding    bus       net
    sum_array+3  (all)        262,068       100  1,412  -260,556
    sum_array+3  look_up+17         0       100  1,195    +1,295
    sum_array+3  look_up+8          0         0    217      +217
    sum_array+3  sum_array+3  262,068         0      0  -262,068

Now `look_up` loses 0.5%, all of it to guesses that `sum_array` left behind.

**Net is an account of this run, and not a forecast.** Once one load stops guessing, another may take over its lines. If two loads read the same array, the first can get all the credit, and yet stopping it costs little, since the second then guesses those lines. So run again, and compare the cycles.

### Whom `--blame` charges
- Saved cycles go to the load whose guess brought the line or is bringing it, even if that guess was counted harmful.
- Crowding cycles go to the load whose guess the miss makes harmful. If there's none, they go to the load of the oldest guessed line in the set that's still unused. The miss's whole stall counts as crowding, even if a guess is bringing the line back or the miss also waits for the bus.
- Bus cycles go to the load whose guess last started on the bus before the miss.

### Giving a load its own limit
`--reach-for NAME=N` may be repeated, and needs no `--blame`. NAME is a load, or a routine for all of its loads, and a load's own name wins in either order. A NAME that matches no load or is given twice is refused.

N is from 0 to 262144, and takes the place of `--reach` for those loads, even if it's higher. So `--reach 0 --reach-for sum_array=16` lets only that routine guess. At 0 a load never guesses, but it still learns its pattern and can use other loads' guesses.

## Leaving out a warm-up
A run starts with an empty cache, which can hide how a hot loop behaves. examples/hot_loop.asm makes eight passes over a 16 KiB table, and reports a gain of 62.8%. All of that comes from the first pass, which takes 773 instructions. The other seven lose:

    ./fetchahead run examples/hot_loop.asm --warm-up 773

    Warm-up: 773 instructions, 3,533 cycles

    Cycles in each routine
    routine  instructions  no guesses  - saved  + crowding  + bus  = cycles  change
    main            5,405       5,405        0       2,879      0     8,284  +53.3%
    (all)           5,405       5,405        0       2,879      0     8,284  +53.3%

With `--warm-up N`, the first N instructions run and print as usual, and the run goes on with whatever is cached and whatever the loads have learned. But the tables, `--blame`'s too, count only the rest of it. The first line gives the instructions and cycles that the warm-up really took, which add up with the `(all)` row to those of the whole run. If the run ends within the warm-up, every count in the tables is 0. N is 0 by default, which prints no such line.

- *Reach* and *pattern* are still as they stood at the end.
- `--max-steps`, `--trace` and `--trace-from` still count from the start. To list only the events after the warm-up, give its cycles to `--trace-from`.
- A guess that was issued in the warm-up is left out, and so is its outcome, even if that comes later. What it saves or costs a later access is counted, so `--blame` may charge a load that shows no guess issued.

## Writing programs
There are 16 registers of 32 bits. `r0` is always 0, and `call` leaves its return address in `r15`. Arithmetic is unsigned, and wraps.

| Instruction | What it does |
|-|-|
| `set a, value` | Sets register a. |
| `add a, b, value` | a = b + value. Likewise `sub mul div rem and or xor shl shr`. |
| `load a, [address]`, `store a, [address]` | Moves an aligned little-endian word. `loadb` and `storeb` move a byte. |
| `beq a, b, label` | Jumps if a = b. Likewise `bne blt bge`. |
| `jump label`, `call label` | Jumps to the label. |
| `ret` | Jumps to the address in `r15`. |
| `halt` | Ends the program. |

A value is a sum of numbers, names and at most one register, such as `r2 + table - 0x40`. An address may have two registers. `name = 64` defines a constant, `name:` begins a routine, `.name:` is a label inside one, and `;` begins a comment. The program starts at its first instruction.

`run` and `list` read a file as source if its name ends in `.asm`, and otherwise as a byte program, whose layout src/program.stet describes. These commands turn source into a byte program, print its instructions, and run it with some input:

    ./fetchahead assemble examples/patterns.asm -o patterns.bin
    ./fetchahead list patterns.bin
    echo A | ./fetchahead run patterns.bin --input -

Code is kept apart from the 16 MiB of RAM, which starts as zeros. Three uncached devices follow RAM, and any other address faults:

| Name | Address | What it does |
|-|-|-|
| `input` | 0x1000000 | A load takes the next byte of `--input`, or -1 at its end. |
| `output` | 0x1000004 | A store writes a byte. |
| `print` | 0x1000008 | A store writes a decimal number and a newline. |

A run only waits for input at a load of `input` that has no byte to take. All its output is printed by then, so a program can prompt. It goes on once a byte comes, or the input ends.

## Speed and memory
The emulator's speed depends on how often loads miss and guess. With the default hardware, a loop with no loads runs about 500 million instructions a second. One that reads a new line from each of four arrays runs about 20 million, and one with thirty such loads about 12 million.

Ways and lines in flight are searched one by one, so thousands of either make it much slower. Reading all of RAM takes seconds with 4,096 ways, and minutes with 262,144. A long queue doesn't slow it.

`--blame` takes about 500 bytes for each row of its table, and `--trace` holds about 300 bytes for each event until the run ends.

## What's proved, and what's only tested
`stet prove` checks the proofs, and `stet test --scripts` runs the tests.

The proofs hold for every program and all options, in any run in which the emulator itself doesn't crash. Its indexes and counters are checked as it runs, and a failed check ends it with exit code 101. The proofs are about the counts that the emulator keeps, so adding those up by routine or by load, and printing them, are only tested.

### Results and input
It's proved that:
- No guess faults, touches a device or changes a result. The registers, RAM, unread input, faults and output are those of the processor running alone.
- The processor only stops for input at a load of `input` that has no byte to take, before the input's end.
- A run takes at most `--max-steps` instructions, and exactly that many if it's stopped.

What each instruction does is only tested, and so are reading the input and printing the output. It's also only tested that the command waits at no other time, that its output is all printed by then, and that it doesn't matter when the bytes come.

### Guesses and the bus
It's proved that:
- The bus never starts a guess while a real request is waiting.
- Every stall is shorter than the latency plus the interval.
- No line has two requests at once, whether they're waiting or on their way.
- When the run ends, each load's four outcomes add up to the guesses that it issued after any warm-up. A guess stays with the load that it was queued for.

The patterns that loads learn, the exact length of a stall and the trace are only tested. So is which outcome a guess gets, and that a guess is queued for the right load and never for a cached line.

### Reach
It's proved that:
- A reach never passes its limit, and never changes with `--fixed`.
- An outcome changes a reach only at a review, and then by the four numbered rules above. So a review never raises the reach of a load whose overflow was noted, and drops alone never pause a load.
- Without `--fixed`, a load whose reviews see only harmful guesses ends up paused. Unless its limit is 0, it tries again with a reach of 1 once at most 16,384 more of its reads have been counted.
- A load whose limit is 0 issues no guess, and `--blame` charges it nothing.

What feeds those rules is only tested: which outcomes reach a review, which drops are noted as overflows, and which reads count toward a pause. So is the length of each pause, that a load's guesses keep within its reach, and that a load whose limit is 0 still learns and uses other loads' guesses.

It isn't proved that backing off makes guessing pay. It's tested, on random loops over data that fits in the cache, that a load which gains nothing soon pauses if it keeps wasting guesses.

### Cycles
It's proved that:
- The instructions' counts add up to the steps that were taken, and every stalled cycle is counted once, for a load, a store or the warm-up.
- An access's *no guesses* stall depends only on the cache's shape, the latency and the lines that the program has used. With `--reach 0` and no `--reach-for` above 0, that's its real stall.
- What `--blame` charges for an access adds up to exactly that access's saved, crowding and bus. That there's a load to charge isn't proved, but is checked at every charge.

Which lines a cache holds, the counts of misses, and the split into saved, crowding and bus are only tested. So is which load `--blame` charges, and that it changes nothing else in a run.

### The warm-up
It's proved that:
- If a run is longer than `--warm-up`, its warm-up has exactly that many instructions.
- A run that's no longer than its warm-up counts no miss, guess, back-off or charge.
- Ending a warm-up doesn't change the processor or the cycles so far.

It's only tested that a warm-up changes no output, cached line, later stall, event, reach or pattern, and that a guess from it still gets an outcome. Deciding whether a guess or a back-off falls in the warm-up, and taking its share out of each instruction's count, are only tested too.

### Options and files
It's proved that:
- The hardware is built with the values of `--sets`, `--ways`, `--latency`, `--interval`, `--queue` and `--fixed`.
- `--reach-for` picks the N that's given for a load's own name, or else for its routine's. Matching the names to loads succeeds if each one fits a load, and fails otherwise.
- No file can crash the reader of byte programs, and it never accepts two routines with one name.

Reading the command line, the defaults and the assembler are only tested. So are finding each load's name, refusing a repeated NAME, and that a load ends up with the limit that was picked for it, or else `--reach`. It's only tested that the reader accepts just the programs whose listings assemble.

### How the rest is tested
Small programs are run through the whole command, and their reports are compared with the expected text. So are the sample reports on this page. Random tests compare the emulator with slow, plain versions that call none of its code:
- Random code runs on a plain processor, a step at a time.
- Random accesses run on a memory unit that ticks through every cycle, which gives each stall, outcome, reach, pattern, charge and event.
- Random programs run through the whole command with random options, with a warm-up and without. Every cell of the report and the trace has to match, and the *no guesses* columns have to match a second run with guessing off. Some get their input in random pieces, and have to wait just where the plain processor runs out.

The tests of the whole command are in src/main.tests and src/command/, and each module's are beside it. The scripts in test/ run the built command on the largest inputs, and test that a long queue doesn't slow it.
