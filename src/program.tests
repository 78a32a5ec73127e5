const sample = Program {
  routines: [
    Routine {
      name: "main",
      code: [Instruction { opcode: :call, number: 2 }, Instruction { opcode: :halt }],
    },
    Routine { name: "f", code: [Instruction { opcode: :go_back }] },
  ],
}

test "a program is read back as it was written" {
  expect decode(sample.encode()) == sample
  expect sample.places() == ["main+0", "main+1", "f+0"]
}

test "sites are numbered through the whole program, past routines that have none" {
  (halt, load, store) =
    (Instruction { opcode: :halt }, Instruction { opcode: :load }, Instruction { opcode: :store })
  routines: List<Routine> = [
    Routine { name: "f", code: [halt, load] },
    Routine { name: "empty" },
    Routine { name: "g", code: [halt] },
    Routine { name: "h", code: [store] },
  ]

  expect Program { routines }.sites() == [
    Site { instruction: 1, routine: "f", place: "f+1", is_load: true },
    Site { instruction: 3, routine: "h", place: "h+0", is_load: false },
  ]
}

test "a program that's cut inside a routine is refused" {
  bytes = sample.encode()
  for size in 5..bytes.size {
    // The first routine ends at byte 32.
    if size != 32 { expect decode(bytes[..size]) fails :truncated }
  }
}

test "a failure says where the damage is" {
  expect decode("main: halt") fails :not_a_program

  var bytes = sample.encode()
  bytes[41] = 200
  expect decode(bytes) fails :bad_instruction(41)
  bytes[36] = '\n'
  expect decode(bytes) fails :bad_name(32)
}

test "a huge count doesn't allocate anything" {
  expect decode(concat(["FTCH", [1, 0, 0, 0, 'f', 255, 255, 255, 255]])) fails :truncated
}
