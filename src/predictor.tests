import random
import ./memory_map { line_count, ram_size }
import ./model

// Returns the lines that were guessed at each address.
fn guesses_for(addresses: [Int], reach: Int) -> List<List<Int>> {
  var predictor = Predictor(), all = List<List<Int>>()
  for address in addresses {
    var lines = List<Int>()
    predictor.observe(address, reach, line => lines.push(line))
    all.push(lines)
  }

  all
}

fn walk(start: Int, differences: [Int], count: Size) -> List<Int> {
  steps = List.filled_by(count, at => differences[at % differences.size])
  List.filled_by(count, taken => start + steps[..taken].sum())
}

fn pattern_after(addresses: [Int]) -> List<i32> {
  var predictor = Predictor()
  for address in addresses { predictor.observe(address, 0, _ => panic("the reach is 0")) }
  predictor.pattern()
}

test "a stride is followed once it has come twice, and each line is guessed once" {
  expect guesses_for(walk(0, [128], 5), reach: 2) == [[], [], [6, 8], [10], [12]]
  expect guesses_for(walk(640, [-64], 4), reach: 1) == [[], [], [7], [6]]
}

test "reach is counted in lines, however short the stride" {
  expect guesses_for(walk(0, [4], 32), reach: 2).flat_map(lines => lines) == [1, 2, 3]
}

test "a repeating pattern is followed" {
  guessed = guesses_for(walk(0, [64, 640, -128], 8), reach: 3)
  expect guessed == [[], [], [], [], [], [], [19, 29, 27], [28]]
}

test "a pattern wins over a stride inside it" {
  expect pattern_after(walk(0, [8, 8, 8, 100], 9)) == [8, 8, 8, 100]
  expect pattern_after(walk(0, [8, 8, 8, 100], 12)) == [100, 8, 8, 8]
}

test "patterns of up to 16 differences are learned" {
  period = each(1..=17)
  addresses = walk(0, List.filled_by(period, at => 4 + 4 * at), 2 * period + 1)
  expect pattern_after(addresses).size == if period <= 16 { period } else { 0 }
}

test "a broken pattern stops the guesses, and the same address again changes nothing" {
  expect guesses_for([0, 64, 128, 6400, 640], reach: 1) == [[], [], [3], [], []]
  expect guesses_for([0, 0, 64, 64, 128, 128, 192], reach: 1) == [[], [], [], [], [3], [], [4]]
}

test "nothing is guessed outside RAM" {
  expect guesses_for(walk(ram_size - 256, [64], 4), reach: 8) == [[], [], [line_count - 1], []]
  expect guesses_for(walk(192, [-64], 4), reach: 8) == [[], [], [0], []]
}

// With only two differences, several patterns often fit at once. The model's other runs have none
// longer than 5.
test "long patterns that overlap are learned and followed as the model does" (seed: Int) {
  set_time_limit(120s)
  var rng = random.new(seed), differences = List<Int>()
  for _ in 0..12 {
    period = 1 + rng.below(17)
    for _ in 0..period { differences.push([24, -100][rng.below(2)]) }
    for _ in 0..rng.below(3 * period) { differences.push(differences[differences.size - period]) }
  }

  reach = 1 + rng.below(6)
  var predictor = Predictor(), plain = model.Load { reach }, address = ram_size / 2
  for difference in differences {
    address += difference
    var lines = List<Int>()
    predictor.observe(address, reach, line => lines.push(line))
    expect lines == plain.predict(address).map(guessed => guessed / 64)
    expect predictor.pattern().map(step => Int(step)) == plain.pattern()
  }
}
