// How a run ends: by a halt, a fault or `--max-steps`.
import server/scenarios { run_command, write_file }
import ../main { with_tool }
import ./printed { text_before, text_of, total_row }

test "a program that doesn't halt exits with 1, and says where it was" with scenarios {
  with_tool(() => {
    (source, message) = each(
      ("f: set r1, 1\ndiv r1, r1, 0", "fault at f+1: division by zero"),
      ("f: jump 9", "fault at instruction 9: it's past the end of the program"),
      ("", "fault at instruction 0: it's past the end of the program"),
      ("f: jump f", "stopped at f+0 by --max-steps"),
    )
    write_file("a.asm", source)
    ended = run_command("run a.asm --max-steps 20000")
    expect ended.exit_code == 1 and ended.stderr == "fetchahead: {message}\n"
    expect text_of(ended, :loads) is not none
  })
}

test "--max-steps stops after exactly that many instructions" with scenarios {
  // The run is made in slices, so the counts around their ends matter most.
  steps = each(1, 2, 3, 100, 16_383, 16_384, 16_385, 32_768, 40_000)
  with_tool(() => {
    write_file("a.asm", "f: set r1, 46\nstore r1, [output]\njump f")
    ended = run_command("run a.asm --max-steps {steps}")
    expect total_row(ended).cell("instructions") == steps.with_commas()
    expect text_before(ended, :routines).trim() == ".".repeat((steps + 1) / 3)
    expect ended.stderr == "fetchahead: stopped at f+{steps % 3} by --max-steps\n"
    expect ended.exit_code == 1
  })
}

test "the last step that --max-steps allows may halt or fault, but the next may not"
    with scenarios {
  (last, steps, exit_code, stderr, counted) = each(
    ("halt", 1, 1, "fetchahead: stopped at f+1 by --max-steps\n", "1"),
    ("halt", 2, 0, "", "2"),
    ("halt", 9_223_372_036_854_775_807, 0, "", "2"),
    ("div r1, r1, 0", 1, 1, "fetchahead: stopped at f+1 by --max-steps\n", "1"),
    ("div r1, r1, 0", 2, 1, "fetchahead: fault at f+1: division by zero\n", "1"),
  )
  with_tool(() => {
    write_file("a.asm", "f: set r1, 1\n{last}")
    ended = run_command("run a.asm --max-steps {steps}")
    expect ended.exit_code == exit_code and ended.stderr == stderr
    expect total_row(ended).cell("instructions") == counted
  })
}
