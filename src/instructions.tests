test "an instruction's bytes, worked by hand" {
  load = Instruction { opcode: :load, a: 1, b: 2, c: 3, number: 0x1234 }
  expect load.encode() == [12, 1, 2, 3, 0x34, 0x12, 0, 0]
  expect load.source() == "load r1, [r2 + r3 + 0x1234]"
}

test "each opcode keeps its byte, so that saved programs keep their meaning" {
  mnemonics =
    List.filled_by(23, byte => decode([u8(byte), 0, 0, 0, 0, 0, 0, 0])?.opcode.mnemonic else "?")
  expect mnemonics.join(" ")
    == "halt set add sub mul div rem and or xor shl shr "
      + "load loadb store storeb beq bne blt bge jump call ret"
}

test "decoding undoes encoding" (instruction: Instruction) {
  expect decode(instruction.encode()) == instruction
}

test "an opcode or a register that doesn't exist is refused" {
  expect decode([23, 0, 0, 0, 0, 0, 0, 0]) is none
  var bytes = [u8(2), 0, 0, 0, 0, 0, 0, 0]
  bytes[each(1..=3)] = 16
  expect decode(bytes) is none
}

test sum_source {
  [0], 0              => "0"
  [0], 0xffff_ffff    => "-1"
  [0, 4], 0           => "r4"
  [4, 0], 0xffff_fff8 => "r4 - 8"
}
