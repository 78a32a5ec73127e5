// These tests run the real main on a simulated machine.
import server/scenarios { CommandResult, read_file_bytes, run_command, start_command, write_file }

fn with_tool(scene: fn()) { scenarios.run(main, autostart: false, scene) }

fn refusal(exit_code: u8, message: Str) -> CommandResult {
  CommandResult { exit_code, stderr: "fetchahead: {message}\n" }
}

// One routine, f, which is `set r1, 7` and then `halt`.
const tiny_program = concat([
  "FTCH",
  [1, 0, 0, 0, 'f', 2, 0, 0, 0],
  [1, 1, 0, 0, 7, 0, 0, 0],
  [0, 0, 0, 0, 0, 0, 0, 0],
])

test "list prints a byte program" with scenarios {
  with_tool(() => {
    write_file("tiny", tiny_program)
    expect run_command("list tiny").stdout == """
      f:
        set r1, 7                       ; 0, f+0
        halt                            ; 1, f+1

      """
  })
}

test "assemble saves a byte program, and a .asm file can stand for one" with scenarios {
  with_tool(() => {
    write_file("tiny.asm", "f: set r1, 7\nhalt\n")
    expect run_command("assemble tiny.asm -o tiny") == CommandResult {}
    expect read_file_bytes("tiny") == tiny_program
    expect run_command("list tiny.asm") == run_command("list tiny")
  })
}

test "assemble refuses a mistake, and won't overwrite its source" with scenarios {
  with_tool(() => {
    write_file("bad.asm", "f:\njump g\n")
    expect run_command("assemble bad.asm -o bad") == refusal(2, "bad.asm:2: 'g' isn't defined")
    expect read_file_bytes("bad") is none

    write_file("a.asm", "f: halt\n")
    expect run_command("assemble a.asm -o ./a.asm")
      == refusal(2, "--out would overwrite the source")
  })
}

test "a missing or damaged program is refused" with scenarios {
  with_tool(() => {
    write_file("cut", tiny_program[..20])
    expect run_command("list cut") == refusal(2, "cut: it ends in the middle of a routine")
    expect run_command("list absent") == refusal(2, "absent: no such file or folder")
  })
}

test "lost output is reported" with scenarios {
  with_tool(() => {
    write_file("tiny", tiny_program)
    process = start_command("list tiny")
    process.close_output()
    expect process.wait_for_exit(1m) == 3
  })
}
