import random
import ./assembler
import ./instructions
import ./plain_processor { Operation, PlainProcessor }

fn processor_for(body: Str, input: Str = "") -> Processor {
  var processor = Processor(assembler.assemble("main:\n{body}").code())
  processor.add_input(input)
  processor.end_input()
  processor
}

// Runs the lines, which are split at " / ", and returns r1.
fn result_of(lines: Str) -> u32 {
  var processor = processor_for(lines.replace(" / ", "\n") + "\nhalt")
  _ = processor.run(100)
  expect processor.status == :halted
  processor.registers[1]
}

test result_of {
  "set r2, 7 / add r1, r2, r2 + 1"                      => 15
  "sub r1, r0, 1"                                       => 0xffff_ffff
  "set r2, 0x10001 / mul r1, r2, r2"                    => 0x20001
  "set r2, -1 / div r1, r2, 16"                         => 0x0fff_ffff
  "set r2, 17 / rem r1, r2, 5"                          => 2
  "set r2, 12 / and r1, r2, 10"                         => 8
  "set r2, 12 / or r1, r2, 10"                          => 14
  "set r2, 12 / xor r1, r2, 10"                         => 6
  "set r2, 3 / shl r1, r2, 31"                          => 0x8000_0000
  "set r2, -1 / shr r1, r2, 60"                         => 15
  "set r0, 5 / set r1, r0"                              => 0
  "set r2, 0x11223344 / store r2, [8] / loadb r1, [9]"  => 0x33
  "set r2, 0x1ff / storeb r2, [0xffffff] / load r1, [0xfffffc]" => 0xff00_0000
  "call f / add r1, r1, 1 / halt / f: set r1, 10 / ret" => 11
  "jump .over / set r1, 1 / .over:"                     => 0
}

test "branches compare without sign" (a: u32, b: u32) {
  cases = [("beq", a == b), ("bne", a != b), ("blt", a < b), ("bge", a >= b)]
  for (mnemonic, is_taken) in cases {
    lines = "set r2, {a} / set r3, {b} / {mnemonic} r2, r3, .over / set r1, 1 / .over:"
    expect (result_of(lines) == 0) == is_taken
  }
}

fn status_after(line: Str) -> Status {
  var processor = processor_for(line)
  _ = processor.run(100)
  processor.status
}

test status_after {
  "load r1, [0x1000010]" => :faulted(:bad_read(0x100_0010))
  "load r1, [output]"    => :faulted(:bad_read(0x100_0004))
  "store r1, [input]"    => :faulted(:bad_write(0x100_0000))
  "load r1, [2]"         => :faulted(:unaligned(2))
  "store r1, [0xffffff]" => :faulted(:unaligned(0xff_ffff))
  "div r1, r1, 0"        => :faulted(:division_by_zero)
  "rem r1, r1, r0"       => :faulted(:division_by_zero)
  "set r1, 1"            => :faulted(:no_instruction)
  "jump -1"              => :faulted(:no_instruction)
  "jump main"            => :running
}

test "accesses to RAM are listed, and those to devices aren't" {
  source = """
    load r1, [input]
    store r1, [output]
    store r1, [64]
    load r2, [input]
    store r2, [print]
    loadb r3, [65]
    halt
    """
  var processor = processor_for(source, input: "A")
  activity = processor.run(100)
  expect activity.output == "A4294967295\n".bytes
  expect activity.accesses == [
    Access { step: 2, instruction: 2, address: 64 },
    Access { step: 5, instruction: 5, address: 65 },
  ]
  expect processor.steps == 7
}

const edge_numbers = [0, 1, -1, 4, 7, 31, 32, 33, 0x1ff, 0x7fff_ffff, 0x8000_0000, 0x1234_5678]
const edge_addresses = [0, 1, 4, 7, 0xff_fffc, 0xff_ffff, 0x100_0000, 0x100_0004, 0x100_0008, -4]

// With so few registers, an instruction often reads what another wrote.
fn random_operation(edit rng: random.Rng, code_size: Int) -> Operation {
  registers = [0, 1, 2, 15]
  opcode = instructions.Opcode.all[rng.below(instructions.Opcode.all.size)]
  mnemonic: Text = opcode.mnemonic
  (a, b, c) = (registers[rng.below(4)], registers[rng.below(4)], registers[rng.below(4)])
  number = edge_numbers[rng.below(edge_numbers.size)]
  address = edge_addresses[rng.below(edge_addresses.size)]
  match opcode.form {
    :branch | :target => Operation { mnemonic, a, b, number: rng.below(code_size + 2) }
    :memory if rng.below(4) > 0 => Operation { mnemonic, a, number: address }
    else => Operation { mnemonic, a, b, c, number }
  }
}

// Takes one step on both. A fault has to leave everything as it was.
fn expect_same_step(edit real: Processor, edit plain: PlainProcessor) {
  (step, instruction, written) = (real.steps, plain.counter, plain.output.size)
  var message: Text? = none
  used = plain.step() catch fault {
    message = fault.message
    none
  }

  activity = real.run(1)
  expect message == if real.status is :faulted(fault) { fault.description() } else { none }
  expect (real.status is :halted) == plain.is_halted and real.counter == plain.counter
  expect real.steps == step + Int(message is none)
  expect real.registers.map(value => Int(value)) == plain.registers
  expect activity.output == plain.output[written..]
  expect activity.accesses.first() == used.map(address => Access { step, instruction, address })
  expect activity.accesses.size <= 1
  for address, byte in plain.ram { expect real.ram[address] == byte }
}

test "every instruction does what it does on a plain processor" (seed: Int) {
  set_time_limit(120s)
  var rng = random.new(seed), code = List<Operation>()
  for _ in 0..60 { code.push(random_operation(edit rng, code_size: 60)) }
  var real = processor_for(code.map(operation => operation.source()).join("\n"), input: "Aÿ")
  var plain = PlainProcessor { code, input: copy "Aÿ".bytes }
  for _ in 0..400 {
    expect_same_step(edit real, edit plain)

    // Random code soon stops or goes round in circles, so both are sent on from somewhere else.
    if real.status is not :running or rng.below(8) == 0 {
      (real.status, plain.is_halted) = (:running, false)
      real.counter = rng.below(code.size)
      plain.counter = real.counter
    }
  }
}
