fn number(text: Str) -> Int { text.to_int() else fail BadValue { message: "not a number" } }

fn only_section(text: Str) -> Section { split(text)[0] }

test "comments, blank lines, spacing and a key's case don't matter" {
  var sections = split("\u{feff}# mine\r\n\r\n[ Flat  #3 ]\r\n  Fee :\u{a0}5 \r\nfee: 6\r\n[b]")
  expect sections.map(section => (section.line, section.title)) == [(3, "Flat #3"), (6, "b")]
  expect sections[0].repeated("fee", number) == [5, 6]
  sections[0].finish()
}

test "a line that has no place is a mistake" {
  expect split("fee: 5") fails Mistake { line: 1, .. }
  expect split("[a]\nfee 5") fails Mistake { line: 2, .. }
  expect split("[a]\n\n[b") fails Mistake { line: 3, .. }
}

test "a line can't hide behind another kind of line break" {
  line_break = each("\r", "\u{b}", "\u{c}", "\u{85}", "\u{2028}", "\u{2029}")
  above = each("# a comment", "fee: 5 for keys")
  expect split("[a]\n{above}{line_break}fee: 6") fails Mistake { line: 2, .. }
  expect only_section("[a]\n{line_break}fee: 6{line_break}\n").unread[0].value == "6"
}

test "a missing, repeated, unreadable or unknown key is reported with its line" {
  var section = only_section("[a]\nx: 1\nx: 2\ny: z\nw: 4")
  expect section.required("v", number) fails Mistake { line: 1, message: `[a] needs a "v" line` }
  expect section.optional("x", number) fails Mistake {
    line: 3,
    message: `[a] already has a "x" line`,
  }

  expect section.optional("y", number) fails Mistake { line: 4, message: "y: not a number" }

  section = only_section("[a]\nx: 1\nw: 4")
  expect section.required("x", number) == 1
  expect section.optional("y", number) is none
  expect section.finish() fails Mistake { line: 3, message: `[a] has no "w". It takes: x, y` }
}

test "a key's line can be blamed both before and after it's read" {
  var section = only_section("[a]\nx: 1\ny: 2\ny: 3")
  problem = BadValue { message: "too small" }
  expect section.blame("y", problem) == Mistake { line: 3, message: "y: too small" }
  expect section.repeated("y", number) == [2, 3]
  expect section.blame("y", problem) == Mistake { line: 3, message: "y: too small" }
}

test "a key that's ruled out is reported with its reason, in its turn" {
  (lines, message) =
    each(("x: 1\nw: 4", "[a] needs more"), ("w: 4\nx: 1", `[a] has no "w". It takes: `))
  var section = only_section("[a]\n{lines}")
  section.rule_out("x", "needs more")
  expect section.finish() fails Mistake { line: 2, message }
}
