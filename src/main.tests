// These tests run the real main on a simulated machine, and cover the files that it reads and
// writes. Those in command/ cover the rest of what it does, with a file for each topic.
import server/scenarios { CommandResult, read_file_bytes, run_command, start_command, write_file }

pub fn with_tool(scene: fn()) { scenarios.run(main, autostart: false, scene) }

pub fn refusal(exit_code: u8, message: Str) -> CommandResult {
  CommandResult { exit_code, stderr: "fetchahead: {message}\n" }
}

// One routine, f, which is `set r1, 7` and then `halt`.
const tiny_program = concat([
  "FTCH",
  [1, 0, 0, 0, 'f', 2, 0, 0, 0],
  [1, 1, 0, 0, 7, 0, 0, 0],
  [0, 0, 0, 0, 0, 0, 0, 0],
])

test "list prints a byte program" with scenarios {
  with_tool(() => {
    write_file("tiny", tiny_program)
    expect run_command("list tiny").stdout == """
      f:
        set r1, 7                       ; 0, f+0
        halt                            ; 1, f+1

      """
  })
}

test "assemble saves a byte program, and a .asm file can stand for one" with scenarios {
  with_tool(() => {
    write_file("tiny.asm", "f: set r1, 7\nhalt\n")
    expect run_command("assemble tiny.asm -o tiny") == CommandResult {}
    expect read_file_bytes("tiny") == tiny_program
    expect run_command("list tiny.asm") == run_command("list tiny")
  })
}

// It has a constant, an empty routine, a local label and an address with two registers.
const sum_source = """
  table = 0x2000
  main:
    call sum
    halt
  spare:
  sum:
    set r2, table + 60
  .next:
    load r3, [r2 + r4 - 4]   ; two registers
    add r1, r1, r3
    sub r2, r2, 4
    bne r2, r0, .next
    storeb r1, [output]
    ret
  """

test "a saved program is listed with numbers for its names, and keeps an empty routine"
    with scenarios {
  with_tool(() => {
    write_file("a.asm", sum_source)
    expect run_command("assemble a.asm -o a.bin") == CommandResult {}
    ended = run_command("list a.bin")
    expect ended.exit_code == 0 and ended.stdout == """
      main:
        call 2                          ; 0, main+0
        halt                            ; 1, main+1
      spare:
      sum:
        set r2, 0x203c                  ; 2, sum+0
        load r3, [r2 + r4 - 4]          ; 3, sum+1
        add r1, r1, r3                  ; 4, sum+2
        sub r2, r2, 4                   ; 5, sum+3
        bne r2, r0, 3                   ; 6, sum+4
        storeb r1, [0x1000004]          ; 7, sum+5
        ret                             ; 8, sum+6

      """
  })
}

test "assemble refuses a mistake, and won't overwrite its source" with scenarios {
  with_tool(() => {
    write_file("bad.asm", "f:\njump g\n")
    expect run_command("assemble bad.asm -o bad") == refusal(2, "bad.asm:2: 'g' isn't defined")
    expect read_file_bytes("bad") is none

    write_file("a.asm", "f: halt\n")
    expect run_command("assemble a.asm -o ./a.asm")
      == refusal(2, "--out would overwrite the source")
  })
}

test "run refuses source that uses another routine's local label" with scenarios {
  with_tool(() => {
    write_file("a.asm", "first:\n.next:\n  halt\nsecond:\n  jump .next\n")
    expect run_command("run a.asm") == refusal(2, "a.asm:5: '.next' isn't defined")
  })
}

test "a missing or damaged program is refused" with scenarios {
  with_tool(() => {
    write_file("cut", tiny_program[..20])
    expect run_command("list cut") == refusal(2, "cut: it ends in the middle of a routine")
    expect run_command("list absent") == refusal(2, "absent: no such file or folder")
  })
}

test "a file of the wrong kind is refused, with where it went wrong" with scenarios {
  (name, bytes, message) = each(
    ("a", concat(["f: halt"]), "it isn't a byte program, since it doesn't begin with FTCH"),
    ("a", concat(["FTCH", [1, 0, 0, 0, 255]]), "the routine at byte 4 has an invalid name"),
    ("a", concat(["FTCH", [0, 0, 0, 0]]), "the routine at byte 4 has an invalid name"),
    (
      "a",
      concat([tiny_program[..21], [99, 0, 0, 0, 0, 0, 0, 0]]),
      "the instruction at byte 21 has no such opcode or register",
    ),
    ("a.asm", concat([[255]]), "it isn't UTF-8"),
  )
  with_tool(() => {
    write_file(name, bytes)
    expect run_command("run {name}") == refusal(2, "{name}: {message}")
  })
}

const load_zero: [u8] = [12, 1, 0, 0, 0, 0, 0, 0]
const halt: [u8] = [0, 0, 0, 0, 0, 0, 0, 0]

fn routine_bytes(name: Str, code: [u8]) -> List<u8> {
  concat([u32(name.size).le_bytes(), name, u32(code.size / 8).le_bytes(), code])
}

test "a byte program with a name that source couldn't have is refused" with scenarios {
  (first, second, message) = each(
    ("twice", "twice", "the routine at byte 25 is named 'twice', as an earlier one is"),
    ("main", "print", "the routine at byte 24 is named 'print', as a device is"),
    ("r1", "print", "the routine at byte 4 is named 'r1', as a register is"),
  )
  with_tool(() => {
    write_file("a.bin", concat([
      "FTCH",
      routine_bytes(first, load_zero),
      routine_bytes(second, load_zero + halt),
    ]))
    expect run_command(each("run a.bin", "list a.bin")) == refusal(2, "a.bin: {message}")
  })
}

test "a routine may be named like an instruction, or a register that doesn't exist" with scenarios {
  with_tool(() => {
    write_file("a.bin", concat([
      "FTCH",
      routine_bytes("r16", load_zero),
      routine_bytes("add", halt),
    ]))
    ended = run_command("list a.bin")
    expect ended.exit_code == 0 and ended.stdout == """
      r16:
        load r1, [0]                    ; 0, r16+0
      add:
        halt                            ; 1, add+0

      """
  })
}

test "input that can't be read exits with 2, and a program that can't be saved with 3"
    with scenarios {
  with_tool(() => {
    write_file("a.asm", "f: halt\n")
    expect run_command("run a.asm --input absent") == refusal(2, "absent: no such file or folder")
    expect run_command("run a.asm --input .") == refusal(2, ".: it's a folder")
    expect run_command("assemble a.asm -o absent/a")
      == refusal(3, "absent/a: no such file or folder")
  })
}

test "lost output is reported" with scenarios {
  with_tool(() => {
    write_file("tiny", tiny_program)
    process = start_command(each("list tiny", "run tiny"))
    process.close_output()
    expect process.wait_for_exit(1m) == 3
  })
}
