// Makes small machines and busy runs from a seed, so that guesses often collide with other lines.
import random
import ./memory_map { ram_size }
import ./memory_unit { Hardware }

pub const are_loads = [true, true, true, false]

// `gap` is the cycles from the end of this access to the next.
pub data Touch { site: Size, address: Int, gap: Int }

fn pick(edit rng: random.Rng, choices: [Int]) -> Int { choices[rng.below(choices.size)] }

pub fn hardware(edit rng: random.Rng) -> Hardware {
  latency = pick(edit rng, [1, 3, 12, 30])
  Hardware {
    sets: pick(edit rng, [1, 2, 4, 16]),
    ways: pick(edit rng, [1, 2, 4]),
    latency,
    interval: 1 + rng.below(latency),
    queue_size: pick(edit rng, [0, 1, 4, 16, 16]),
    max_reach: pick(edit rng, [0, 1, 3, 16, 16]),
    is_reach_fixed: rng.below(4) == 0,
  }
}

// Each site follows a pattern near one end of RAM, and now and then jumps to a new one.
pub fn touches(edit rng: random.Rng, count: Size) -> List<Touch> {
  span = pick(edit rng, [512, 2048, 16_384])
  base = pick(edit rng, [0, ram_size - span])
  run_length = pick(edit rng, [4, 12, 200])
  var paths = List.filled(are_loads.size, List<Int>()), all = List<Touch>()
  for _ in 0..count {
    site = rng.below(are_loads.size)
    if paths[site].is_empty() {
      paths[site] = path(edit rng, span, 1 + rng.below(2 * run_length))
    }

    address = base + paths[site].remove(0)
    all.push(Touch { site, address, gap: pick(edit rng, [1, 1, 2, 5, 20]) })
  }

  all
}

fn path(edit rng: random.Rng, span: Int, length: Size) -> List<Int> {
  var differences = List<Int>(), offsets: List<Int> = [rng.below(span)]
  for _ in 0..pick(edit rng, [1, 1, 1, 2, 3, 5]) {
    differences.push(pick(edit rng, [0, 4, -4, 24, 64, 64, -64, 128, 200]))
  }

  for at in 1..length {
    offsets.push((offsets[at - 1] + differences[at % differences.size]).floor_mod(span))
  }

  offsets
}
