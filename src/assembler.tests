test "constants, labels and every form of operand" {
  source = """
    base = 0x100      ; a comment: x = 1
    last = base + 64 - 4
    main:
    .top: load r1, [r2 + last + r3]
      sub\tr4, r4, r5 - 1
      bne r4, r0, .top
      call helper
    helper:
    .top:
      set r6, -2
      jump .top
      ret
    """
  assembled = assemble(source)
  expect assembled.routines.map(routine => routine.name) == ["main", "helper"]
  expect assembled.code() == [
    Instruction { opcode: :load, a: 1, b: 2, c: 3, number: 0x13c },
    Instruction { opcode: :subtract, a: 4, b: 4, c: 5, number: 0xffff_ffff },
    Instruction { opcode: :if_not_equal, a: 4, number: 0 },
    Instruction { opcode: :call, number: 4 },
    Instruction { opcode: :set, a: 6, number: 0xffff_fffe },
    Instruction { opcode: :jump, number: 4 },
    Instruction { opcode: :go_back },
  ]
}

test "a listing assembles to a program with the same listing" (code: List<Instruction>) {
  listing = Program { routines: [Routine { name: "main", code }] }.listing()
  expect assemble(listing).listing() == listing
}

// Names that source can have and names that it can't, with little between them.
const stems = ["", "f", "r", "R", "r0", "r1", "add", "input", "output", "print", "Print"]
const endings = ["", "", "", "0", "5", "6", "_0", "005", "99999999999999999999", "é"]

fn expect_read_only_if_listable(written: Program) {
  listing = written.listing()
  assembled: Program? = assemble(listing) catch _ { none }
  decoded: Program? = program.decode(written.encode()) catch _ { none }
  expect decoded == if assembled is none { none } else { written }
  if assembled is some(again) { expect again.listing() == listing }
}

test "a byte program is read just if its listing assembles, whatever its routine's name" {
  name = "{stems[each(0..stems.size)]}{endings[each(0..endings.size)]}"
  expect_read_only_if_listable(Program { routines: [Routine { name }] })
}

test "a byte program is read just if its listing assembles, whatever its routines" (
  parts: List<(u8, u8, List<Instruction>)>,
) {
  routines = parts.map(((stem, ending, code)) => {
    Routine { name: "{stems[stem % stems.size]}{endings[ending % endings.size]}", code }
  })

  expect_read_only_if_listable(Program { routines })
}

fn mistake_in(source: Str) -> Text {
  _ = assemble(source) catch e { return "{e.line_number}: {e.message}" }
  "none"
}

test mistake_in {
  "halt"                       => "1: an instruction has to follow a routine's name"
  ".a:"                        => "1: a local label has to follow a routine's name"
  "f:\n\nf:"                   => "3: 'f' is already defined"
  "r1 = 4"                     => "1: 'r1' can't be a name"
  "9lives:"                    => "1: '9lives' can't be a name"
  "f:\nfly r1"                 => "2: there's no instruction 'fly'"
  "f: add r1, r2"              => "1: add takes two registers and a value"
  "f: halt r1"                 => "1: halt takes no operands"
  "f: set r1"                  => "1: set takes a register and a value"
  "f: load r1"                 => "1: load takes a register and an [address]"
  "f: beq r1, f"               => "1: beq takes two registers and a label"
  "f: jump"                    => "1: jump takes a label"
  ":"                          => "1: '' can't be a name"
  "f: jump r1"                 => "1: 'r1' has too many registers"
  "f: set r1, r2 + r3"         => "1: 'r2 + r3' has too many registers"
  "a = b\nb = 1"               => "1: 'b' isn't defined"
  "f: set r16, 1"              => "1: 'r16' isn't a register from r0 to r15"
  "f: load r1, r2"             => "1: an address goes in [brackets]"
  "f: load r1, [r1 + r2 + r3]" => "1: 'r1 + r2 + r3' has too many registers"
  "f: set r1, 4 - r2"          => "1: a register can't be subtracted here"
  "f: set r1, 4 +"             => "1: a number or a name is missing"
  "f: set r1, 4294967296"      => "1: '4294967296' isn't a 32-bit number"
  "f: set r1, 4294967295"      => "none"
  "f:\n.a: halt\ng: jump .a"   => "3: '.a' isn't defined"
}

test "a stray character anywhere is accepted or refused on its line, and never crashes" {
  line = "g: load r1, [r2 + 4]"
  for code in 0..=160 {
    if code == 10 { continue }
    stray = Char(u8(code))
    expect mistake_in("f:\n{stray}").cut(':').0 is "none" | "2"
    for at in 0..=line.size {
      expect mistake_in("f:\n{line[..at]}{stray}{line[at..]}").cut(':').0 is "none" | "2"
    }
  }
}
