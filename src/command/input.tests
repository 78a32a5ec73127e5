// What a program reads from `--input`, and when a run waits for it.
import random
import server/scenarios { CommandResult, run_command, start_command, write_file }
import ../main { with_tool }
import ../plain_processor
import ../plain_run
import ../workloads { pick }
import ./printed { text_before }
import ./random_runs { expect_same_run, random_options }

const echo_source = """
  main:
    set r2, -1
  .next:
    load r1, [input]
    beq r1, r2, .done
    store r1, [output]
    jump .next
  .done:
    halt
  """

// What a successful run printed before its report.
fn output_of(ended: CommandResult) -> Text {
  expect ended.exit_code == 0 and ended.stderr == ""
  text_before(ended, :routines)
}

test "a program reads a file, standard input or nothing" with scenarios {
  with_tool(() => {
    write_file("echo.asm", echo_source)
    write_file("in", "file\n")
    expect output_of(run_command("run echo.asm --input in")) == "file\n\n"
    expect output_of(run_command("run echo.asm --input -", input: "pipe")) == "pipe\n\n"
    expect output_of(run_command("run echo.asm", input: "pipe\n")) == ""
  })
}

// Swaps the case of its input, and then reads past the end.
const swap_case_source = """
  main:
    set r2, -1
  .next:
    load r1, [input]
    beq r1, r2, .done
    xor r1, r1, 32
    storeb r1, [output]
    jump .next
  .done:
    loadb r1, [input]
    store r1, [print]
    set r1, 33
    store r1, [output]
    halt
  """

test "a device takes no extra cycles, and even `loadb` reads -1 at the input's end" with scenarios {
  with_tool(() => {
    write_file("a.asm", swap_case_source)
    write_file("in.txt", "stride")
    ended = run_command("run a.asm --input in.txt")
    expect ended.exit_code == 0 and ended.stdout == """
      STRIDE4294967295
      !

      Cycles in each routine
      routine  instructions  no guesses  - saved  + crowding  + bus  = cycles  change
      main               38          38        0           0      0        38      0%
      (all)              38          38        0           0      0        38      0%

      Guesses made by each load
      load    issued  timely  late  unused  harmful  dropped  reach  back-offs  pattern
      main+1       0       0     0       0        0        0      2          0  none
      main+6       0       0     0       0        0        0      2          0  none

      Misses, and cycles saved or lost, at each load and store
      access  instruction             runs  misses  no guesses  saved  crowding  bus
      main+1  load r1, [0x1000000]       7       0           0      0         0    0
      main+4  storeb r1, [0x1000004]     6       0           0      0         0    0
      main+6  loadb r1, [0x1000000]      1       0           0      0         0    0
      main+7  store r1, [0x1000008]      1       0           0      0         0    0
      main+9  store r1, [0x1000004]      1       0           0      0         0    0

      """
  })
}

test "a program ends even if its input never does" with scenarios {
  with_tool(() => {
    write_file("a.asm", "f: load r1, [input]\nstore r1, [print]\nhalt")
    process = start_command("run a.asm --input -")
    process.type_text("y\n".repeat(20_000))
    expect process.wait_for_exit(1m) == 0
    expect process.stdout().starts_with("121\n")
  })
}

test "a program that reads no input doesn't wait for any" with scenarios {
  with_tool(() => {
    write_file("a.asm", "f: set r1, 7\nstore r1, [print]\nhalt")
    process = start_command("run a.asm --input -")
    expect process.wait_for_exit(1m) == 0 and process.stdout().starts_with("7\n\nCycles")
  })
}

test "a prompt is printed before its answer is waited for, and one line is enough" with scenarios {
  with_tool(() => {
    write_file(
      "a.asm",
      "f: set r1, 63\nstore r1, [output]\nload r1, [input]\nstore r1, [print]\nhalt",
    )
    process = start_command("run a.asm --input -")
    expect process.wait_for_exit(1m) is none and process.stdout() == "?"
    process.type_text("A\n")
    expect process.wait_for_exit(1m) == 0 and process.stdout().starts_with("?65\n\nCycles")
  })
}

test "a warm-up doesn't make a run wait for more input" with scenarios {
  with_tool(() => {
    write_file("a.asm", "f: load r1, [input]\nload r1, [input]\nhalt")
    process = start_command("run a.asm --input - --warm-up 1")
    process.type_text("yy")
    expect process.wait_for_exit(1m) == 0
  })
}

test "a run gets its input in order, and only waits for what it reads" (seed: Int) with scenarios {
  set_time_limit(120s)
  var rng = random.new(seed)
  steps = 1 + rng.below(50_000)
  is_left_open = rng.below(2) == 0

  // Each time around, the program reads `loads` bytes and writes the last, or 255 after the end.
  loads = pick(edit rng, [1, 2, 50, 400])
  source = "f:\n{"load r1, [input]\n".repeat(loads)}store r1, [output]\njump f"
  needed = steps / (loads + 2) * loads + min(steps % (loads + 2), loads)
  size = if is_left_open { needed + pick(edit rng, [0, 0, 100]) } else { rng.below(steps + 100) }
  input = List.filled_by(size, _ => u8(rng.below(255)))
  rounds = (steps + 1) / (loads + 2)
  expected = List.filled_by(rounds, round => input.get((round + 1) * loads - 1) else 255)
  pieces = input.chunks(pick(edit rng, [700, 4096, 50_000]))
  with_tool(() => {
    write_file("a.asm", source)
    process = start_command("run a.asm --input - --max-steps {steps}")
    for piece in pieces {
      process.type_bytes(piece)
      _ = process.wait_for_exit(1ms)
    }

    if not is_left_open { process.close_input() }
    expect process.wait_for_exit(1m) == 1
    expect process.stdout_bytes().starts_with(expected)
  })
}

test "a run waits just when it has no byte to take, and the pieces change nothing" (seed: Int)
    with scenarios {
  set_time_limit(120s)
  var rng = random.new(seed), command = "run a.asm --input -"
  routines = workloads.dialogue(edit rng)
  var options = random_options(edit rng, edit command, routines)
  options.warm_up = rng.below(pick(edit rng, [1, 10, 100]))
  input = List.filled_by(rng.below(60), _ => u8(rng.below(256)))
  with_tool(() => {
    write_file("a.asm", plain_processor.source_of(routines))
    process = start_command("{command} --warm-up {options.warm_up}")
    var sent = 0
    while plain_processor.output_when_starved(routines[0].code, input[..sent], options.max_steps)
        is some(output) {
      expect process.wait_for_exit(1s) is none and process.stdout_bytes() == output
      if sent == input.size {
        process.close_input()
        break
      }

      end = min(sent + pick(edit rng, [1, 1, 2, 20]), input.size)
      process.type_bytes(input[sent..end])
      sent = end
    }

    exit_code = process.wait_for_exit(1s)
    expect exit_code is not none
    ended = CommandResult {
      exit_code: exit_code else 0,
      stdout: process.stdout(),
      stderr: process.stderr(),
    }

    expect_same_run(ended, plain_run.expected(routines, input, options), options.warm_up > 0)
  })
}
