import ./assembler

// Its sites are scan+0, scan+2, scan+3, scan_2+0 and save+0.
const source = """
  main:
    halt
  scan:
    load r1, [0]
    add r1, r1, 1
    store r1, [0]
    loadb r1, [0]
  scan_2:
    load r1, [0]
  save:
    store r1, [0]
  """

fn limits(options: Str) -> List<(Size, Reach)> {
  by_name = parse(options.words().map(word => "{word}"))
  resolve(by_name, assembler.assemble(source).sites()).map((site, limit) => (site, limit))
}

test limits {
  ""                           => []
  "scan+3=0"                   => [(2, 0)]
  "scan=262144"                => [(0, 262_144), (2, 262_144)]
  "scan_2=7 scan+0=1"          => [(0, 1), (3, 7)]
  "scan=4 scan+3=9"            => [(0, 4), (2, 9)]
  "scan+3=9 scan=4"            => [(0, 4), (2, 9)]
  "scan+0=1 scan+3=2 scan=300" => [(0, 1), (2, 2)]
}

test "a name has to match a load" {
  name = each("main", "save", "scan+1", "scan+2", "scan+4", "scan+03", "scan+", "sca", "Scan", "")
  expect limits("scan=1 {name}=1") fails Refusal { name, problem: "matches no load" }
}

test "a name can't be given twice, even with the same limit" {
  name = each("scan", "scan+0")
  expect limits("{name}=1 scan_2=1 {name}={each(1, 2)}") fails Refusal {
    name,
    problem: "is given twice",
  }
}

test "a limit has to be a number from 0 to 262144" {
  rest = each("", "=", "=x", "=-1", "=262145", "=1.5", "=1=2", "=99999999999999999999")
  expect limits("scan{rest}") fails Refusal {
    name: "scan",
    problem: "needs =N after it, with N from 0 to 262144",
  }
}
