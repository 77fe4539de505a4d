// Damaged and misspelled copies of the example plan.
import ./plan_file
import ./report
import ./sections { Mistake }

const example_plan: [u8] = embed "../example-plan.txt"

// Changes one byte of the example, or cuts it short there.
test "a damaged plan is compared or refused, with no panic" (position: u16, new_byte: u8?) {
  var input = copy example_plan
  index = Int(position) % input.size
  if new_byte is some(byte) { input[index] = byte } else { input.truncate(index) }
  text = input.utf8_lossy()
  plan = plan_file.parse(text) catch mistake {
    expect (mistake.line else 1) <= text.lines().size + 1
    return
  }

  expect report.write(plan, true).starts_with("Your stay")
}

const example_lines: List<Text> = example_plan.utf8_lossy().lines().map(line => "{line}")

// Returns the example plan, with this in place of one of its lines.
fn example_with(index: Int, line: Str) -> Text {
  var lines: List<Text> = example_lines
  lines[index] = line
  lines.join("\n")
}

test "each line of the example is read, and a misspelling of it is reported" {
  index = each(0..example_lines.size)
  line = example_lines[index]
  if line.is_empty() or line.starts_with("#") { return }

  for misspelled in ["x{line}", line.replace(": ", ": x").replace("[", "[x")] {
    expect plan_file.parse(example_with(index, misspelled)) fails Mistake { .. }
  }

  without = plan_file.parse(example_with(index, "")) catch _ { return }
  expect without != plan_file.parse(example_with(index, line))
}
