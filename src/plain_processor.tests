// A slow, plain processor, written from README.md. It calls nothing of the real one's, and its
// programs reach the real one as source text.

const word_range = 1 << 32
const ram_end = 0x100_0000

// A value is register c plus the number, and an address adds register b too.
pub data Operation { mnemonic: Text, a: Int = 0, b: Int = 0, c: Int = 0, number: Int = 0 }

pub data Routine { name: Text, code: List<Operation> }

pub fn Operation.is_load(self) -> Bool { @mnemonic.starts_with("load") }
pub fn Operation.is_access(self) -> Bool { @is_load() or @mnemonic.starts_with("store") }

fn sum_text(registers: [Int], number: Int) -> Text {
  var text = registers.filter(register => register != 0).map(register => "r{register}").join(" + ")
  digits = if number.abs() < 4096 { "{number.abs()}" } else { "0x{number.abs().hex(1)}" }
  if text.is_empty() {
    return if number < 0 { "-{digits}" } else { digits }
  }

  if number != 0 {
    text.add(if number < 0 { " - {digits}" } else { " + {digits}" })
  }

  text
}

// Spelled as the report spells it.
pub fn Operation.source(self) -> Text {
  if @is_access() { return "{@mnemonic} r{@a}, [{sum_text([@b, @c], @number)}]" }
  match @mnemonic[..] {
    "halt" | "ret" => @mnemonic
    "jump" | "call" => "{@mnemonic} {@number}"
    "beq" | "bne" | "blt" | "bge" => "{@mnemonic} r{@a}, r{@b}, {@number}"
    "set" => "set r{@a}, {sum_text([@c], @number)}"
    else => "{@mnemonic} r{@a}, r{@b}, {sum_text([@c], @number)}"
  }
}

pub fn source_of(routines: [Routine]) -> Text {
  var source = ""
  for routine in routines {
    source.add("{routine.name}:\n")
    for operation in routine.code { source.add("  {operation.source()}\n") }
  }

  source
}

// Why the program faulted, in the words that the user reads.
pub data Fault { message: Text }

pub data PlainProcessor {
  code: List<Operation>,
  input: List<u8>,
  registers: List<Int> = List.filled(16, 0),
  ram: Map<Int, Int> = Map(),
  output: List<u8> = [],
  counter: Int = 0,
  is_halted: Bool = false,
}

fn PlainProcessor.write(edit self, register: Int, value: Int) {
  if register != 0 { @registers[register] = value.floor_mod(word_range) }
}

// Runs one instruction, and returns the address in RAM that it used, if any.
pub fn PlainProcessor.step(edit self) -> Int? fails Fault {
  operation = copy @code.get(@counter)
    else fail Fault { message: "it's past the end of the program" }
  (a, b) = (@registers[operation.a], @registers[operation.b])
  value = (@registers[operation.c] + operation.number).floor_mod(word_range)
  target = operation.number.floor_mod(word_range)
  var next = @counter + 1, used: Int? = none
  match operation.mnemonic[..] {
    "halt" => @is_halted = true
    "beq" => if a == b { next = target }
    "bne" => if a != b { next = target }
    "blt" => if a < b { next = target }
    "bge" => if a >= b { next = target }
    "jump" => next = target
    "ret" => next = @registers[15]
    "call" => {
      @write(15, next)
      next = target
    }
    "load" | "loadb" | "store" | "storeb" => {
      address = (b + value) % word_range
      @access(operation, address)
      if address < ram_end { used = address }
    }
    else => @write(operation.a, calculate(operation.mnemonic, b, value))
  }

  @counter = next
  used
}

// What a program has printed when it first wants more input than this, or none if it ends first.
pub fn output_when_starved(code: [Operation], input: [u8], max_steps: Int?) -> List<u8>? {
  // A byte is added, to see whether the program takes it.
  var processor = PlainProcessor { code, input: concat([input, "?"]) }, steps = 0
  while not processor.is_halted and max_steps != steps {
    _ = processor.step() catch _ { return none }
    if processor.input.is_empty() { return processor.output }
    steps += 1
  }

  none
}

fn calculate(mnemonic: Str, b: Int, value: Int) -> Int fails Fault {
  if mnemonic is "div" | "rem" and value == 0 { fail Fault { message: "division by zero" } }
  match mnemonic {
    "set" => value
    "add" => b + value
    "sub" => b - value
    "mul" => Int(i128(b) * value % word_range)
    "div" => b / value
    "rem" => b % value
    "and" => b & value
    "or" => b | value
    "xor" => b ^ value
    "shl" => b * 2.pow(value % 32)
    "shr" => b / 2.pow(value % 32)
    else => panic("there's no such instruction")
  }
}

fn PlainProcessor.access(edit self, operation: Operation, address: Int) fails Fault {
  size = if operation.mnemonic.ends_with("b") { 1 } else { 4 }
  if address % size != 0 {
    fail Fault { message: "a word's address, 0x{address.hex(1)}, isn't a multiple of 4" }
  }

  if operation.is_load() {
    @write(operation.a, @load(address, size))
  } else {
    @store(address, size, @registers[operation.a] % 256.pow(size))
  }
}

fn PlainProcessor.load(edit self, address: Int, size: Int) -> Int fails Fault {
  if address == ram_end {
    return if @input.is_empty() { -1 } else { Int(@input.remove(0)) }
  }

  if address > ram_end {
    fail Fault { message: "there's nothing to read at 0x{address.hex(1)}" }
  }

  var value = 0
  for at in 0..size { value += (@ram.get(address + at) else 0) * 256.pow(at) }
  value
}

fn PlainProcessor.store(edit self, address: Int, size: Int, value: Int) fails Fault {
  if address < ram_end {
    for at in 0..size { @ram[address + at] = value / 256.pow(at) % 256 }
  } else if address == ram_end + 4 {
    @output.push(u8(value % 256))
  } else if address == ram_end + 8 {
    @output.extend("{value}\n")
  } else {
    fail Fault { message: "there's nothing to write at 0x{address.hex(1)}" }
  }
}
