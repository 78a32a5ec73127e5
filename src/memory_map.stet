// What's at each address. The devices come right after RAM, where a stride that runs off its end
// would land, and any other address faults.

pub const ram_size = 0x100_0000

pub const input_device = 0x100_0000   // A load takes the next byte of input, or -1 at its end.
pub const output_device = 0x100_0004  // A store writes one byte.
pub const print_device = 0x100_0008   // A store writes a number and a newline.

// By the names that source has for them.
pub const devices: Map<Text, u32> =
  Map.of_pairs([("input", input_device), ("output", output_device), ("print", print_device)])

pub type RamAddress = Int where 0 <= it < ram_size

pub const line_size = 64
pub const line_count = ram_size / line_size

// The number of a cache line. Only RAM has lines, so nothing that holds one can name a device.
pub type Line = Int where 0 <= it < line_count

pub fn line_of(address: RamAddress) -> Line { address / line_size }
