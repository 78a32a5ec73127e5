// Turns source text into a program. README.md describes the source.
import ./instructions { Form, Instruction, Opcode, Register, parse_register }
import ./memory_map
import ./program { Program, Routine }

pub data Mistake { line_number: Int, message: Text }

// A mistake whose line isn't known yet.
data Problem { message: Text }

fn refuse(message: Text) -> never { fail Problem { message } }

// An instruction's text, which can only be read once every label is known.
data Statement { line_number: Int, routine: Size, text: Text }

type Assembler {
  routines: List<Routine> = [],
  statements: List<Statement> = [],
  // Constants and labels. A local label is kept under its routine's name, as "sum.loop".
  symbols: Map<Text, u32> = memory_map.devices,
}

pub fn assemble(source: Str) -> Program fails Mistake {
  var assembler = Assembler {}
  for index, line in source.lines() {
    line_number = index + 1
    assembler.scan(line.cut(';').0.trim(), line_number) catch Problem { message } {
      fail Mistake { line_number, message }
    }
  }

  var routines = copy assembler.routines
  for statement in assembler.statements {
    edit routine = routines[statement.routine]
    instruction = assembler.instruction(statement.text, routine.name) catch Problem { message } {
      fail Mistake { line_number: statement.line_number, message }
    }

    routine.code.push(instruction)
  }

  Program { routines }
}

// The first pass defines the line's constant or label, and keeps its instruction for the second.
fn Assembler.scan(edit self, line: Str, line_number: Int) {
  if line.cut('=') is (name, some(value)) {
    @define(checked_name(name.trim()), @sum(value, scope: "", max_registers: 0).number)
    return
  }

  var text = line
  if line.cut(':') is (label, some(rest)) {
    @define_label(label.trim())
    text = rest.trim()
  }

  if text.is_empty() { return }
  routine = Size.of(@routines.size - 1) else refuse("an instruction has to follow a routine's name")
  @statements.push(Statement { line_number, routine, text })
}

fn Assembler.define_label(edit self, label: Str) {
  here = u32(@statements.size)
  if label.strip_prefix(".") is some(local) {
    routine = @routines.last() else refuse("a local label has to follow a routine's name")
    @define("{routine.name}.{checked_name(local)}", here)
  } else {
    @define(checked_name(label), here)
    @routines.push(Routine { name: label })
  }
}

fn Assembler.define(edit self, name: Str, value: u32) {
  if @symbols.has(name) { refuse("'{name}' is already defined") }
  @symbols[name] = value
}

fn checked_name(word: Str) -> Str {
  if not program.is_name(word) or parse_register(word) is not none {
    refuse("'{word}' can't be a name")
  }

  word
}

table operand_names(form: Form) -> Str {
  :bare       => "no operands"
  :value      => "a register and a value"
  :arithmetic => "two registers and a value"
  :memory     => "a register and an [address]"
  :branch     => "two registers and a label"
  :target     => "a label"
}

// `scope` is the name of the routine that the instruction is in.
fn Assembler.instruction(self, text: Str, scope: Str) -> Instruction {
  mnemonic = text.words().first() else panic("a statement isn't blank")
  opcode = Opcode.all.first_where(opcode => opcode.mnemonic == mnemonic)
    else refuse("there's no instruction '{mnemonic}'")
  rest = text[mnemonic.size..].trim()
  operands = if rest.is_empty() { List<Str>() } else { rest.split(',').map(word => word.trim()) }

  match (opcode.form, operands[..]) {
    (:bare, []) => Instruction { opcode }
    (:value, [a, value]) => {
      sum = @sum(value, scope, max_registers: 1)
      Instruction { opcode, a: register(a), c: sum.register(0), number: sum.number }
    }
    (:arithmetic, [a, b, value]) => {
      sum = @sum(value, scope, max_registers: 1)
      Instruction { opcode, a: register(a), b: register(b), c: sum.register(0), number: sum.number }
    }
    (:memory, [a, address]) => {
      sum = @sum(inside_brackets(address), scope, max_registers: 2)
      (b, c) = (sum.register(0), sum.register(1))
      Instruction { opcode, a: register(a), b, c, number: sum.number }
    }
    (:branch, [a, b, target]) => {
      number = @sum(target, scope, max_registers: 0).number
      Instruction { opcode, a: register(a), b: register(b), number }
    }
    (:target, [target]) => {
      Instruction { opcode, number: @sum(target, scope, max_registers: 0).number }
    }
    else => refuse("{mnemonic} takes {operand_names(opcode.form)}")
  }
}

fn inside_brackets(operand: Str) -> Str {
  operand.strip_prefix("[")?.strip_suffix("]") else refuse("an address goes in [brackets]")
}

fn register(word: Str) -> Register {
  parse_register(word) else refuse("'{word}' isn't a register from r0 to r15")
}

// An operand such as `r1 + table - 4`.
data Sum { registers: List<Register> = [], number: u32 = 0 }

// A register that's left out is r0, which adds nothing.
fn Sum.register(self, position: Int) -> Register { @registers.get(position) else 0 }

const signs = ascii_set("+-")

// The terms add up as they would on the processor, modulo 2^32.
fn Assembler.sum(self, text: Str, scope: Str, max_registers: Int) -> Sum {
  var sum = Sum {}, is_negative = text.trim().starts_with("-"), rest = text.trim().trim_prefix("-")
  loop {
    end = rest.find_in(signs) else rest.size
    term = rest[..end].trim()
    if parse_register(term) is some(named) {
      if is_negative { refuse("a register can't be subtracted here") }
      if sum.registers.size == max_registers { refuse("'{text.trim()}' has too many registers") }
      sum.registers.push(named)
    } else {
      value = @value(term, scope)
      sum.number = if is_negative { sum.number -% value } else { sum.number +% value }
    }

    if end == rest.size { return sum }
    is_negative = rest[end] == '-'
    rest = rest[end + 1..]
  }
}

fn Assembler.value(self, term: Str, scope: Str) -> u32 {
  first = term.get(0) else refuse("a number or a name is missing")
  if first.is_digit() {
    return parse_number(term) else refuse("'{term}' isn't a 32-bit number")
  }

  name: Text = if first == '.' { "{scope}{term}" } else { term }
  @symbols.get(name) else refuse("'{term}' isn't defined")
}

fn parse_number(term: Str) -> u32? {
  (digits, radix) = if term.strip_prefix("0x") is some(hex) { (hex, 16) } else { (term, 10) }
  u32.of(try digits.parse_digits(radix))
}
