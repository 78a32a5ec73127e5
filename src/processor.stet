// Works out what a program computes. The processor knows nothing of time, caches or guesses: it
// only lists its accesses to RAM, for the memory unit to time afterwards. That's why no guess can
// change a result.
import ./instructions { Instruction, register_count }
import ./memory_map { RamAddress, input_device, output_device, print_device, ram_size }

const link_register = 15
const end_of_input = u32.max_value()

pub type Fault = bad_read(u32) | bad_write(u32) | unaligned(u32) | division_by_zero | no_instruction

pub fn Fault.description(self) -> Text {
  match self {
    :bad_read(address) => "there's nothing to read at 0x{Int(address).hex(1)}"
    :bad_write(address) => "there's nothing to write at 0x{Int(address).hex(1)}"
    :unaligned(address) => "a word's address, 0x{Int(address).hex(1)}, isn't a multiple of 4"
    :division_by_zero => "division by zero"
    :no_instruction => "it's past the end of the program"
  }
}

pub type Status =
  | running
  | needs_input  // The next instruction can't run until a byte comes, or the input ends.
  | halted
  | faulted(Fault)

type NoInputYet {}

// `step` is how many instructions had finished before this one.
pub data Access { step: Int, instruction: Size, address: RamAddress }

// Each access is in its own step, from `first` up to `end`.
pub spec fn are_in_order(accesses: [Access], first: Int, end: Int) -> Bool {
  (every access in accesses { first <= access.step < end })
    and every at in 1..accesses.size { accesses[at - 1].step < accesses[at].step }
}

// What a stretch of the program did that can be seen from outside the processor.
pub data Activity { accesses: List<Access> = [], output: List<u8> = [] }

pub type Processor {
  code: List<Instruction>,
  registers: [u32; register_count] = [0; register_count],
  ram: List<u8>,
  input: Deque<u8> = Deque(),  // What has been supplied and not yet read.
  has_input_ended: Bool = false,
  pub readonly status: Status = :running,
  pub readonly counter: Size = 0,  // The next instruction, or the one that faulted.
  pub readonly steps: Int = 0,
  pub readonly runs: List<Int>,  // How many times each instruction has finished.
}
  claim @steps == @runs.sum()

  // It only waits at a load of `input` that has no byte to take, before the input's end.
  claim if @status is :needs_input {
    @input.is_empty()
      and not @has_input_ended
      and @code.get(@counter) is some(next)
      and next.opcode.is_load()
      and @registers[next.b] +% (@registers[next.c] +% next.number) == input_device
  }

pub fn Processor.new(take code: List<Instruction>) -> Processor {
  Processor { runs: List.filled(code.size, 0), code, ram: List.filled(ram_size, u8(0)) }
}

pub fn Processor.add_input(edit self, bytes: [u8]) {
  if @status is :needs_input { @status = :running }
  for byte in bytes { @input.push_back(byte) }
}

pub fn Processor.end_input(edit self) {
  if @status is :needs_input { @status = :running }
  @has_input_ended = true
}

// Runs until the program stops or needs input, or has taken `max_steps` more steps.
pub fn Processor.run(edit self, max_steps: Int) -> Activity {
  claim old @steps <= @steps <= old @steps + max(max_steps, 0)
  claim if @status is :running { @steps == old @steps + max(max_steps, 0) }
  claim if old @status is not :running { @steps == old @steps }
  claim if @steps == old @steps { @runs == old @runs }
  claim are_in_order(result.accesses, old @steps, @steps)

  var activity = Activity {}, remaining = max_steps
  while remaining > 0 and @status is :running {
    invariant min(max_steps, 0) <= remaining <= max_steps
    invariant old @steps <= @steps <= old @steps + max_steps - remaining
    invariant if @status is :running { @steps == old @steps + max_steps - remaining }

    // A step adds at most one access, which has that step's number.
    invariant are_in_order(activity.accesses, old @steps, @steps)

    @step(edit activity) catch e {
      @status = match e {
        Fault(fault) => :faulted(fault)
        NoInputYet(_) => :needs_input
      }
    }

    remaining -= 1
  }

  activity
}

inline fn Processor.step(edit self, edit activity: Activity) fails Fault | NoInputYet {
  instruction = @code.get(@counter) else fail :no_instruction
  a = @registers[instruction.a]
  b = @registers[instruction.b]
  value = @registers[instruction.c] +% instruction.number
  target = Size(instruction.number)
  var next = @counter + 1, written = a

  match instruction.opcode {
    :halt => @status = :halted
    :set => written = value
    :add => written = b +% value
    :subtract => written = b -% value
    :multiply => written = b *% value
    :divide => written = b / divisor(value)
    :remainder => written = b % divisor(value)
    :bit_and => written = b & value
    :bit_or => written = b | value
    :bit_xor => written = b ^ value
    :shift_left => written = b <<% (value % 32)
    :shift_right => written = b >> (value % 32)
    :load => written = @load(b +% value, :word, edit activity)
    :load_byte => written = @load(b +% value, :byte, edit activity)
    :store => @store(b +% value, :word, a, edit activity)
    :store_byte => @store(b +% value, :byte, a & 0xff, edit activity)
    :if_equal => if a == b { next = target }
    :if_not_equal => if a != b { next = target }
    :if_less => if a < b { next = target }
    :if_not_less => if a >= b { next = target }
    :jump => next = target
    :call => next = target
    :go_back => next = @registers[link_register]
  }

  // An instruction with no result writes back the value that its register already had.
  @registers[instruction.a] = written
  @registers[0] = 0
  if instruction.opcode is :call { @registers[link_register] = u32(@counter + 1) }
  @runs[@counter] += 1
  @steps += 1
  @counter = next
}

fn divisor(value: u32) -> u32 {
  if value == 0 { fail Fault.division_by_zero }
  value
}

type Width = byte | word

// Words are aligned, so no access spans two cache lines.
fn check_alignment(address: u32, width: Width) {
  if width is :word and address % 4 != 0 { fail Fault.unaligned(address) }
}

inline fn Processor.load(edit self, address: u32, width: Width, edit activity: Activity) -> u32 {
  check_alignment(address, width)
  if RamAddress.of(address) is some(in_ram) {
    activity.accesses.push(Access { step: @steps, instruction: @counter, address: in_ram })
    return if width is :word { @ram.load_le32(in_ram) } else { @ram[in_ram] }
  }

  if address != input_device { fail Fault.bad_read(address) }
  if @input.pop_front() is some(byte) { return byte }
  if not @has_input_ended { fail NoInputYet {} }
  end_of_input
}

inline fn Processor.store(
  edit self,
  address: u32,
  width: Width,
  value: u32,
  edit activity: Activity,
) {
  check_alignment(address, width)
  if RamAddress.of(address) is some(in_ram) {
    activity.accesses.push(Access { step: @steps, instruction: @counter, address: in_ram })
    if width is :word { @ram.store_le32(in_ram, value) } else { @ram[in_ram] = u8.wrap(value) }
  } else if address == output_device {
    activity.output.push(u8.wrap(value))
  } else if address == print_device {
    activity.output.extend("{value}\n")
  } else {
    fail Fault.bad_write(address)
  }
}
