// The invented processor's instruction set. README.md says what each instruction does.

pub const register_count = 16

// Register 0 always reads as zero, so an operand that doesn't need a register names that one.
pub type Register = u8 where it < register_count

pub fn parse_register(word: Str) -> Register? {
  digits = try word.strip_prefix("r")
  Register.of(try digits.parse_digits(10))
}

// Which operands an instruction has. A value is c + number, and an address is b + c + number.
pub type Form =
  | bare        // halt
  | value       // set a, value
  | arithmetic  // add a, b, value
  | memory      // load a, [address]
  | branch      // beq a, b, target
  | target      // jump target

// An opcode's byte is its position here, so a new one goes at the end.
pub table Opcode | mnemonic: Str | form: Form {
  halt           | "halt"        | :bare
  set            | "set"         | :value
  add            | "add"         | :arithmetic
  subtract       | "sub"         | :arithmetic
  multiply       | "mul"         | :arithmetic
  divide         | "div"         | :arithmetic
  remainder      | "rem"         | :arithmetic
  bit_and        | "and"         | :arithmetic
  bit_or         | "or"          | :arithmetic
  bit_xor        | "xor"         | :arithmetic
  shift_left     | "shl"         | :arithmetic
  shift_right    | "shr"         | :arithmetic
  load           | "load"        | :memory
  load_byte      | "loadb"       | :memory
  store          | "store"       | :memory
  store_byte     | "storeb"      | :memory
  if_equal       | "beq"         | :branch
  if_not_equal   | "bne"         | :branch
  if_less        | "blt"         | :branch
  if_not_less    | "bge"         | :branch
  jump           | "jump"        | :target
  call           | "call"        | :target
  go_back        | "ret"         | :bare
}

pub fn Opcode.is_load(self) -> Bool { self is :load | :load_byte }

pub data Instruction {
  opcode: Opcode,
  a: Register = 0,
  b: Register = 0,
  c: Register = 0,
  number: u32 = 0,
}

pub const encoded_size = 8

pub fn Instruction.encode(self) -> [u8; encoded_size] {
  number = @number.le_bytes()
  [u8(Int(@opcode)), @a, @b, @c, number[0], number[1], number[2], number[3]]
}

// Returns none for an opcode or a register that doesn't exist.
pub fn decode(bytes: [u8]) -> Instruction? {
  require bytes.size == encoded_size

  Instruction {
    opcode: try Opcode.all.get(bytes[0]),
    a: try Register.of(bytes[1]),
    b: try Register.of(bytes[2]),
    c: try Register.of(bytes[3]),
    number: bytes.load_le32(4),
  }
}

// Returns the instruction as the assembler reads it.
pub fn Instruction.source(self) -> Text {
  mnemonic = @opcode.mnemonic
  match @opcode.form {
    :bare => mnemonic
    :value => "{mnemonic} r{@a}, {sum_source([@c], @number)}"
    :arithmetic => "{mnemonic} r{@a}, r{@b}, {sum_source([@c], @number)}"
    :memory => "{mnemonic} r{@a}, [{sum_source([@b, @c], @number)}]"
    :branch => "{mnemonic} r{@a}, r{@b}, {@number}"
    :target => "{mnemonic} {@number}"
  }
}

fn sum_source(registers: [Register], number: u32) -> Text {
  named = registers.filter(register => register != 0).map(register => "r{register}").join(" + ")
  signed = Int(i32.wrap(number))
  magnitude = if signed.abs() < 4096 { "{signed.abs()}" } else { "0x{signed.abs().hex(1)}" }
  if named.is_empty() {
    return if signed < 0 { "-{magnitude}" } else { magnitude }
  }

  if signed == 0 { return named }
  "{named} {if signed < 0 { "-" } else { "+" }} {magnitude}"
}
