// There are few lines, so that steps often name the same one, and they're at both ends of RAM.
const lines = [0, 1, 2, 3, line_count - 2, line_count - 1]

type Choice = u8 where it < 6
type Step = push(Choice, Size) | remove(Choice) | take_oldest

test "a queue agrees with a plain list" (steps: List<Step>) {
  set_time_limit(120s)
  var queue = GuessQueue(), plain = List<Guess>()
  for step in steps {
    match step {
      :push(choice, site) => if not queue.has(lines[choice]) {
        queue.push(lines[choice], site)
        plain.push(Guess { line: lines[choice], site })
      }
      :remove(choice) => {
        expect queue.remove(lines[choice])
          == plain.first_where(guess => guess.line == lines[choice])
        plain.retain(guess => guess.line != lines[choice])
      }
      :take_oldest => if not plain.is_empty() { expect queue.take_oldest() == plain.remove(0) }
    }

    expect queue.size == plain.size
    for line in lines {
      expect queue.has(line) == plain.any(guess => guess.line == line)
    }
  }

  for guess in plain { expect queue.take_oldest() == guess }
  expect queue.is_empty()
}
