// README.md's samples are what the command prints. test/readme.sh checks its figures for long runs.
import server/scenarios { run_command, write_file }
import ../main { with_tool }
import ./printed { row_of, text_before, text_of, total_row }

const readme: [u8] = embed "../../README.md"
const two_routines: [u8] = embed "../../examples/two_routines.asm"
const hot_loop: [u8] = embed "../../examples/hot_loop.asm"

// The text as README.md shows it, in an indented block.
fn as_sample(text: Str) -> Text {
  text.trim_end().lines().map(line => if line.is_empty() { "\n" } else { "    {line}\n" }).join("")
}

test "the report that README.md shows is the one that's printed" with scenarios {
  set_time_limit(120s)
  with_tool(() => {
    write_file("a.asm", two_routines)
    beginning = text_before(run_command("run a.asm"), :accesses)
    expect beginning.contains("look_up+17") and readme.contains(as_sample(beginning))
  })
}

test "README.md's walk through --blame shows what's printed" with scenarios {
  set_time_limit(120s)
  (options, change) = each(
    ("--interval 100 --blame", "3.5%"),
    ("--interval 100 --blame --reach-for look_up+8=0", "0.5%"),
  )
  with_tool(() => {
    write_file("a.asm", two_routines)
    ended = run_command("run a.asm {options}")
    charges = text_of(ended, :charges) else panic("it was asked for")
    expect readme.contains("two_routines.asm {options}\n\n{as_sample(charges)}\n")
    expect row_of(ended, :routines, "look_up").cell("change") == "+{change}"
    expect readme.contains("`look_up` loses {change}")
  })
}

test "README.md's hot loop gains in all, and loses after its first pass" with scenarios {
  with_tool(() => {
    write_file("a.asm", hot_loop)
    expect total_row(run_command("run a.asm")).cell("change") == "-62.8%"
    expect readme.contains("a gain of 62.8%")

    beginning = text_before(run_command("run a.asm --warm-up 773"), :loads)
    expect readme.contains("hot_loop.asm --warm-up 773\n\n{as_sample(beginning)}\n")
  })
}
