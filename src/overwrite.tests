// These tests run the real main, to see which files --out replaces and which it leaves alone.
import sim
import server/scenarios { CommandResult, read_file, read_file_bytes, run_command, write_file }
import ./main { equal_arms, refusal, telescope, with_tool }
import ./testing/exhibits { large_exhibit }
import ./testing/spelling { spell, with_mixed_breaks }

fn expect_not_overwritten(contents: [u8]) {
  write_file("kept", contents)
  expect run_command("plan --out kept") == refusal(2, "--out would overwrite a plan")
  expect read_file_bytes("kept") is some(after) and after == contents
}

// Returns the text in UTF-16, after a byte order mark.
fn utf16(text: Str, is_big_endian: Bool) -> List<u8> {
  var units = List<u16>(), bytes = List<u8>()
  units.extend_utf16("\u{feff}{text.trim_prefix("\u{feff}")}")
  for unit in units {
    if is_big_endian { bytes.put_be16(unit) } else { bytes.put_le16(unit) }
  }

  bytes
}

// Saves a plan to `out` just before one of the run's file operations, counting from 1. Returns none
// if the run ends before that one.
fn run_while_saving(plan_file: Str, out: Str, operation: Int) -> CommandResult? {
  (ran, saved) = sim.pause_at_file_operation(
    operation,
    1m,
    () => run_command("{plan_file} --out {out}"),
    _ => write_file(out, equal_arms),
  )
  if saved is none { none } else { ran }
}

test "a plan that comes through a pipe isn't overwritten by its picture" with scenarios {
  with_tool(() => {
    expect run_command("--out plan", input: telescope).exit_code == 2
    expect read_file("plan") == telescope
  })
}

// The plan that's read may have been edited on its way in, or put together from several files.
test "no plan or part of one is ever overwritten, wherever the input comes from" with scenarios {
  with_tool(() => {
    for seed in 0..20 {
      whole = spell(large_exhibit(u64(seed)).bench, u64(seed)).text
      beams = whole.lines().filter(line => line.trim().starts_with("beam")).join("\n")
      for text in [whole, beams, "a mistake\n{whole}"] {
        write_file("kept", text)
        for source in ["", "-", "plan", "kept"] {
          expect run_command("{source} --out kept", input: telescope).exit_code == 2
          expect read_file("kept") == text
        }
      }
    }
  })
}

test "a plan whose lines all end in carriage returns isn't overwritten" with scenarios {
  with_tool(() => expect_not_overwritten(equal_arms.replace("\n", "\r")))
}

test "a plan in UTF-16 isn't overwritten, though it's refused as input" with scenarios {
  with_tool(() => {
    expect_not_overwritten(utf16(telescope, each(false, true)))
    expect run_command("kept") == refusal(2, "the plan isn't UTF-8 text")
  })
}

test "no plan or line of one is overwritten, whatever its encoding and line breaks" with scenarios {
  with_tool(() => {
    for seed in 0..40 {
      whole = spell(large_exhibit(u64(seed)).bench, u64(seed)).text
      lines = whole.lines().filter(line => not line.cut('#').0.is_blank())
      line = lines[seed % lines.size]
      for source in [whole, line, "a mistake, 💡\n# לייזר\n{line}"] {
        text = with_mixed_breaks(source, u64(seed))
        expect_not_overwritten(text)
        for is_big_endian in [false, true] {
          bytes = utf16(text, is_big_endian)
          expect_not_overwritten(bytes)
          expect_not_overwritten(bytes[..bytes.size - 1])  // It's cut off inside its last break.
        }
      }
    }
  })
}

test "a plan that's saved to --out at any time until the search ends is kept" with scenarios {
  with_tool(() => {
    write_file("short", telescope.replace("mirrors 1", "mirrors 0"))
    is_new = each(true, false)
    for operation in 1..100 {
      (out, other) = ("{operation}.svg", "other{operation}.svg")
      if not is_new {
        for name in [out, other] { write_file(name, "old") }
      }

      expect run_while_saving("plan", out, operation) == refusal(2, "--out would overwrite a plan")
      expect read_file(out) == equal_arms

      // A plan that doesn't fit makes the same operations until its search, and none after it.
      if run_while_saving("short", other, operation) is none { return }
    }

    panic("the search never began")
  })
}

test "a picture can be saved over an earlier one, even if its words are a plan's" with scenarios {
  with_tool(() => {
    wordy = "title beam a -> b\n{telescope.replace("card", "beam")}"
    for _ in 0..2 {
      expect run_command("--out new.svg", input: wordy) == CommandResult {}
    }
  })
}

test "a file in UTF-16 that holds no plan is overwritten" with scenarios {
  with_tool(() => {
    picture = run_command("plan").stdout
    write_file("old.svg", utf16(each("", picture), each(false, true)))
    expect run_command("plan --out old.svg") == CommandResult {}
    expect read_file("old.svg") == picture
  })
}
