// These tests run the real main on a simulated machine.
import server/scenarios { CommandResult, read_file_bytes, run_command, start_command, write_file }

fn with_tool(scene: fn()) { scenarios.run(main, autostart: false, scene) }

fn refusal(exit_code: u8, message: Str) -> CommandResult {
  CommandResult { exit_code, stderr: "fetchahead: {message}\n" }
}

// One routine, f, which is `set r1, 7` and then `halt`.
const tiny_program = concat([
  "FTCH",
  [1, 0, 0, 0, 'f', 2, 0, 0, 0],
  [1, 1, 0, 0, 7, 0, 0, 0],
  [0, 0, 0, 0, 0, 0, 0, 0],
])

test "list prints a byte program" with scenarios {
  with_tool(() => {
    write_file("tiny", tiny_program)
    expect run_command("list tiny").stdout == """
      f:
        set r1, 7                       ; 0, f+0
        halt                            ; 1, f+1

      """
  })
}

test "assemble saves a byte program, and a .asm file can stand for one" with scenarios {
  with_tool(() => {
    write_file("tiny.asm", "f: set r1, 7\nhalt\n")
    expect run_command("assemble tiny.asm -o tiny") == CommandResult {}
    expect read_file_bytes("tiny") == tiny_program
    expect run_command("list tiny.asm") == run_command("list tiny")
  })
}

test "assemble refuses a mistake, and won't overwrite its source" with scenarios {
  with_tool(() => {
    write_file("bad.asm", "f:\njump g\n")
    expect run_command("assemble bad.asm -o bad") == refusal(2, "bad.asm:2: 'g' isn't defined")
    expect read_file_bytes("bad") is none

    write_file("a.asm", "f: halt\n")
    expect run_command("assemble a.asm -o ./a.asm")
      == refusal(2, "--out would overwrite the source")
  })
}

test "a missing or damaged program is refused" with scenarios {
  with_tool(() => {
    write_file("cut", tiny_program[..20])
    expect run_command("list cut") == refusal(2, "cut: it ends in the middle of a routine")
    expect run_command("list absent") == refusal(2, "absent: no such file or folder")
  })
}

test "lost output is reported" with scenarios {
  with_tool(() => {
    write_file("tiny", tiny_program)
    process = start_command("list tiny")
    process.close_output()
    expect process.wait_for_exit(1m) == 3
  })
}

const echo_source = """
  main:
    set r2, -1
  .next:
    load r1, [input]
    beq r1, r2, .done
    store r1, [output]
    jump .next
  .done:
    halt
  """

test "a program reads a file, standard input or nothing" with scenarios {
  with_tool(() => {
    write_file("echo.asm", echo_source)
    write_file("in", "file\n")
    expect run_command("run echo.asm --input in") == CommandResult { stdout: "file\n" }
    expect run_command("run echo.asm --input -", input: "pipe\n").stdout == "pipe\n"
    expect run_command("run echo.asm", input: "pipe\n") == CommandResult {}
  })
}

test "a program that doesn't halt exits with 1, and says where it was" with scenarios {
  with_tool(() => {
    (source, message) = each(
      ("f: set r1, 1\ndiv r1, r1, 0", "fault at f+1: division by zero"),
      ("f: jump 9", "fault at instruction 9: it's past the end of the program"),
      ("", "fault at instruction 0: it's past the end of the program"),
      ("f: jump f", "stopped at f+0 by --max-steps"),
    )
    write_file("a.asm", source)
    ended = run_command("run a.asm --max-steps 20000")
    expect ended.exit_code == 1 and ended.stderr == "fetchahead: {message}\n"
  })
}
