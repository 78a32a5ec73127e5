// Makes small machines and busy runs from a seed, so that guesses often collide with other lines.
import random
import ./memory_map { input_device, output_device, print_device, ram_size }
import ./memory_unit { Hardware }
import ./plain_processor { Operation, Routine }

pub const are_loads = [true, true, true, false]

// `gap` is the cycles from the end of this access to the next.
pub data Touch { site: Size, address: Int, gap: Int }

pub fn pick(edit rng: random.Rng, choices: [Int]) -> Int { choices[rng.below(choices.size)] }

pub fn hardware(edit rng: random.Rng) -> Hardware {
  latency = pick(edit rng, [1, 3, 12, 30])
  Hardware {
    sets: pick(edit rng, [1, 2, 4, 16]),
    ways: pick(edit rng, [1, 2, 4]),
    latency,
    interval: 1 + rng.below(latency),
    queue_size: pick(edit rng, [0, 1, 4, 16, 16]),
    max_reach: pick(edit rng, [0, 1, 3, 16, 16]),
    is_reach_fixed: rng.below(4) == 0,
  }
}

// Half of the time, some loads get limits of their own.
pub fn with_own_limits(edit rng: random.Rng, take machine: Hardware) -> Hardware {
  if rng.below(2) == 0 { return machine }
  for site, is_load in are_loads {
    if is_load and rng.below(2) == 0 { machine.own_limits[site] = pick(edit rng, [0, 0, 1, 3, 40]) }
  }

  machine
}

// Each site follows a pattern near one end of RAM, and now and then jumps to a new one.
pub fn touches(edit rng: random.Rng, count: Size) -> List<Touch> {
  span = pick(edit rng, [512, 2048, 16_384])
  base = pick(edit rng, [0, ram_size - span])
  run_length = pick(edit rng, [4, 12, 200])
  var paths = List.filled(are_loads.size, List<Int>()), all = List<Touch>()
  for _ in 0..count {
    site = rng.below(are_loads.size)
    if paths[site].is_empty() {
      paths[site] = path(edit rng, span, 1 + rng.below(2 * run_length))
    }

    address = base + paths[site].remove(0)
    all.push(Touch { site, address, gap: pick(edit rng, [1, 1, 2, 5, 20]) })
  }

  all
}

fn path(edit rng: random.Rng, span: Int, length: Size) -> List<Int> {
  var differences = List<Int>(), offsets: List<Int> = [rng.below(span)]
  for _ in 0..pick(edit rng, [1, 1, 1, 2, 3, 5]) {
    differences.push(pick(edit rng, [0, 4, -4, 24, 64, 64, -64, 128, 200]))
  }

  for at in 1..length {
    offsets.push((offsets[at - 1] + differences[at % differences.size]).floor_mod(span))
  }

  offsets
}

// A main that calls a few loops and prints what they add up. It may fault instead of halting.
pub fn routines(edit rng: random.Rng) -> List<Routine> {
  var main = List<Operation>(), loops = List<Routine>(), start = 9
  for number in 0..3 {
    code = walk(edit rng, start)
    main.push(Operation { mnemonic: "call", number: start })
    main.push(Operation { mnemonic: "store", a: 9, number: print_device })
    loops.push(Routine { name: "walk_{number}", code })
    start += code.size
  }

  main.push(Operation { mnemonic: "load", a: 9, number: input_device })
  main.push(Operation { mnemonic: "store", a: 9, number: output_device })
  main.push(Operation { mnemonic: if rng.below(4) == 0 { "rem" } else { "halt" } })
  [Routine { name: "main", code: main }] + loops
}

// A loop that prompts, reads its input and uses RAM in any order. It may fault instead of halting.
pub fn dialogue(edit rng: random.Rng) -> List<Routine> {
  parts: List<List<Operation>> = [
    [Operation { mnemonic: "load", a: 1, number: input_device }],
    [Operation { mnemonic: "loadb", a: 1, number: input_device }],
    [Operation { mnemonic: "store", a: 1, number: print_device }],
    [Operation { mnemonic: "store", a: 10, number: output_device }],
    [
      Operation { mnemonic: "load", a: 3, b: 2 },
      Operation { mnemonic: "add", a: 2, b: 2, number: 64 },
    ],
    [
      Operation { mnemonic: "and", a: 4, b: 1, number: 0xfc },
      Operation { mnemonic: "store", b: 4 },
    ],
  ]

  var code: List<Operation> = [Operation { mnemonic: "set", a: 10, number: 1 + rng.below(30) }]
  for _ in 0..1 + rng.below(8) { code += parts[rng.below(parts.size)] }
  code += [
    Operation { mnemonic: "sub", a: 10, b: 10, number: 1 },
    Operation { mnemonic: "bne", a: 10, number: 1 },
    Operation { mnemonic: if rng.below(4) == 0 { "rem" } else { "halt" } },
  ]

  [Routine { name: "main", code }]
}

// A loop that's to be placed at instruction `start`. Each of its accesses follows a stride or a
// pattern, which breaks where it wraps around its part of RAM. r10 counts down, and r9 adds up.
fn walk(edit rng: random.Rng, start: Int) -> List<Operation> {
  var code: List<Operation> = [Operation { mnemonic: "set", a: 10, number: 1 + rng.below(90) }]
  for pointer in 1..=1 + rng.below(3) {
    span = pick(edit rng, [256, 1024, 1024, 16_384])
    base = pick(edit rng, [0, 4096, ram_size - span])
    stride = pick(edit rng, [4, 64, -64, 200])
    mnemonic: Text = ["load", "load", "loadb", "store"][rng.below(4)]
    code += [
      Operation { mnemonic: "and", a: pointer, b: pointer, number: span - 1 },
      Operation { mnemonic, a: if mnemonic == "store" { 9 } else { 8 }, b: pointer, number: base },
      Operation { mnemonic: "add", a: 9, b: 9, c: 8, number: 1 },
      Operation { mnemonic: "rem", a: 7, b: 10, number: pick(edit rng, [1, 1, 2, 3]) },
      Operation { mnemonic: "mul", a: 7, b: 7, number: pick(edit rng, [8, 64, -128]) },
      Operation { mnemonic: "add", a: pointer, b: pointer, c: 7, number: stride },
    ]
  }

  code += [
    Operation { mnemonic: "sub", a: 10, b: 10, number: 1 },
    Operation { mnemonic: "bne", a: 10, number: start + 1 },
    Operation { mnemonic: "ret" },
  ]

  code
}
