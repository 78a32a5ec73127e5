// A program, and the bytes that it's stored as. Those are "FTCH", and then for each routine:
//
//   4 bytes        the size of its name, little-endian
//   the name       ASCII letters, digits and underscores, but not a register, a device or a repeat
//   4 bytes        how many instructions it has
//   8 bytes each   the opcode, registers a, b and c, and a 32-bit number
//
// Instructions are numbered from 0 through the whole program, which starts at the first.
import cursor
import ./instructions { Instruction }
import ./memory_map

const magic = "FTCH"

pub fn is_name(word: [u8]) -> Bool {
  first = word.first() else return false
  not first.is_digit() and word.all(byte => byte.is_letter() or byte.is_digit() or byte == '_')
}

// A routine only gives a name to a run of instructions, for the report.
pub data Routine { name: Text, code: List<Instruction> = [] }

pub data Program { routines: List<Routine> }

pub fn Program.code(self) -> List<Instruction> { @routines.flat_map(routine => routine.code) }

// Names an instruction by its place in its routine, such as "sum+3".
fn Routine.place(self, offset: Int) -> Text { "{@name}+{offset}" }

pub fn Program.places(self) -> List<Text> {
  @routines.flat_map(routine => List.filled_by(routine.code.size, offset => routine.place(offset)))
}

// A load or a store. `instruction` is its number in the whole program.
pub data Site { instruction: Size, routine: Text, place: Text, is_load: Bool }

// Returns the loads and stores in order. A site's number is its position here.
pub fn Program.sites(self) -> List<Site> {
  var sites = List<Site>(), first = 0
  for routine in @routines {
    for offset, instruction in routine.code {
      if instruction.opcode.form is not :memory { continue }
      sites.push(Site {
        instruction: first + offset,
        routine: routine.name,
        place: routine.place(offset),
        is_load: instruction.opcode.is_load(),
      })
    }

    first += routine.code.size
  }

  sites
}

pub fn Program.encode(self) -> List<u8> {
  var bytes = copy magic.bytes
  for routine in @routines {
    bytes.put_le32(u32(routine.name.size))
    bytes.extend(routine.name)
    bytes.put_le32(u32(routine.code.size))
    for instruction in routine.code { bytes.extend(instruction.encode()) }
  }

  bytes
}

// What already has a name, so that a routine can't.
pub table Namesake | description: Str {
  register         | "a register"
  device           | "a device"
  routine          | "an earlier one"
}

// The numbers are offsets in the file.
pub type Damaged =
  | not_a_program
  | truncated
  | bad_name(Int)
  | taken_name(Int, Text, Namesake)
  | bad_instruction(Int)

pub Damaged is Shown {
  fn text(self) -> Text {
    match self {
      :not_a_program => "it isn't a byte program, since it doesn't begin with FTCH"
      :truncated => "it ends in the middle of a routine"
      :bad_name(offset) => "the routine at byte {offset} has an invalid name"
      :taken_name(offset, name, namesake) => {
        "the routine at byte {offset} is named '{name}', as {namesake.description} is"
      }
      :bad_instruction(offset) => "the instruction at byte {offset} has no such opcode or register"
    }
  }
}

spec fn have_own_names(routines: [Routine]) -> Bool {
  every later in 0..routines.size {
    every earlier in 0..later { routines[earlier].name != routines[later].name }
  }
}

pub fn decode(bytes: [u8]) -> Program fails Damaged {
  claim never panics

  // No two routines share a name, so each row of a report has its own.
  claim if succeeds { have_own_names(result.routines) }

  if not bytes.starts_with(magic) { fail :not_a_program }
  var reader = cursor.new(bytes), routines = List<Routine>(), names = Set<Text>()
  {
    _ = reader.bytes(magic.size)
    while not reader.is_at_end() {
      invariant have_own_names(routines) and every earlier in routines { names.has(earlier.name) }

      start = reader.position()
      routine = read_routine(edit reader)
      if namesake_of(routine.name, names) is some(namesake) {
        fail Damaged.taken_name(start, routine.name, namesake)
      }

      names.add(routine.name)
      routines.push(routine)
    }
  } catch cursor.Error(_) {
    fail :truncated
  }

  Program { routines }
}

fn namesake_of(name: Str, earlier_names: Set<Text>) -> Namesake? {
  if instructions.parse_register(name) is not none { return :register }
  if memory_map.devices.has(name) { return :device }
  if earlier_names.has(name) { :routine } else { none }
}

fn read_routine(edit reader: cursor.Cursor) -> Routine {
  start = reader.position()
  name_size = reader.le32()
  name = reader.bytes(name_size).utf8() else fail Damaged.bad_name(start)
  if not is_name(name) { fail Damaged.bad_name(start) }

  var code = List<Instruction>()
  count = reader.le32()
  for _ in 0..count {
    offset = reader.position()
    encoded = reader.bytes(instructions.encoded_size)
    code.push(instructions.decode(encoded) else fail Damaged.bad_instruction(offset))
  }

  Routine { name, code }
}

// Returns source for the program, with each instruction's number and place in a comment.
pub fn Program.listing(self) -> Text {
  var listing = "", number = 0
  for routine in @routines {
    listing.add("{routine.name}:\n")
    for offset, instruction in routine.code {
      source = instruction.source()
      listing.add("  {source}")
      for _ in source.size..31 { listing.push(' ') }  // This is quicker than `pad_end`.
      listing.add(" ; {number}, {routine.place(offset)}\n")
      number += 1
    }
  }

  listing
}
