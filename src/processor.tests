import ./assembler

fn processor_for(body: Str, input: Str = "") -> Processor {
  Processor(assembler.assemble("main:\n{body}").code(), input.bytes)
}

// Runs the lines, which are split at " / ", and returns r1.
fn result_of(lines: Str) -> u32 {
  var processor = processor_for(lines.replace(" / ", "\n") + "\nhalt")
  _ = processor.run(100)
  expect processor.status == :halted
  processor.registers[1]
}

test result_of {
  "set r2, 7 / add r1, r2, r2 + 1"                      => 15
  "sub r1, r0, 1"                                       => 0xffff_ffff
  "set r2, 0x10001 / mul r1, r2, r2"                    => 0x20001
  "set r2, -1 / div r1, r2, 16"                         => 0x0fff_ffff
  "set r2, 17 / rem r1, r2, 5"                          => 2
  "set r2, 12 / and r1, r2, 10"                         => 8
  "set r2, 12 / or r1, r2, 10"                          => 14
  "set r2, 12 / xor r1, r2, 10"                         => 6
  "set r2, 3 / shl r1, r2, 31"                          => 0x8000_0000
  "set r2, -1 / shr r1, r2, 60"                         => 15
  "set r0, 5 / set r1, r0"                              => 0
  "set r2, 0x11223344 / store r2, [8] / loadb r1, [9]"  => 0x33
  "set r2, 0x1ff / storeb r2, [0xffffff] / load r1, [0xfffffc]" => 0xff00_0000
  "call f / add r1, r1, 1 / halt / f: set r1, 10 / ret" => 11
  "jump .over / set r1, 1 / .over:"                     => 0
}

test "branches compare without sign" (a: u32, b: u32) {
  cases = [("beq", a == b), ("bne", a != b), ("blt", a < b), ("bge", a >= b)]
  for (mnemonic, is_taken) in cases {
    lines = "set r2, {a} / set r3, {b} / {mnemonic} r2, r3, .over / set r1, 1 / .over:"
    expect (result_of(lines) == 0) == is_taken
  }
}

fn status_after(line: Str) -> Status {
  var processor = processor_for(line)
  _ = processor.run(100)
  processor.status
}

test status_after {
  "load r1, [0x1000010]" => :faulted(:bad_read(0x100_0010))
  "load r1, [output]"    => :faulted(:bad_read(0x100_0004))
  "store r1, [input]"    => :faulted(:bad_write(0x100_0000))
  "load r1, [2]"         => :faulted(:unaligned(2))
  "store r1, [0xffffff]" => :faulted(:unaligned(0xff_ffff))
  "div r1, r1, 0"        => :faulted(:division_by_zero)
  "rem r1, r1, r0"       => :faulted(:division_by_zero)
  "set r1, 1"            => :faulted(:no_instruction)
  "jump -1"              => :faulted(:no_instruction)
  "jump main"            => :running
}

test "accesses to RAM are listed, and those to devices aren't" {
  source = """
    load r1, [input]
    store r1, [output]
    store r1, [64]
    load r2, [input]
    store r2, [print]
    loadb r3, [65]
    halt
    """
  var processor = processor_for(source, input: "A")
  activity = processor.run(100)
  expect activity.output == "A4294967295\n".bytes
  expect activity.accesses == [
    Access { step: 2, instruction: 2, address: 64 },
    Access { step: 5, instruction: 5, address: 65 },
  ]
  expect processor.steps == 7
}
