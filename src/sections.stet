// Splits a plan file into [sections] of `key: value` lines, and hands out each line once.
import unicode

// What's wrong with a plan, in words for the person who wrote it.
pub data Mistake { line: Int?, message: Text }

// A value's reader fails with this, and the section adds the line and the key.
pub data BadValue { message: Text }

fn BadValue.at(self, line: Int?, key: Str) -> Mistake {
  Mistake { line, message: "{key}: {@message}" }
}

type Entry { line: Int, key: Text, value: Text }

// A key that a reader has asked for, and the first line that had it.
type KnownKey { key: Text, line: Int? }

type RuledOut { key: Text, reason: Text }

pub type Section {
  pub readonly line: Int,
  pub readonly title: Text,
  unread: List<Entry> = [],
  known_keys: List<KnownKey> = [],
  ruled_out: List<RuledOut> = [],
}

pub fn split(text: Str) -> List<Section> {
  var sections = List<Section>()
  for index, raw in text.trim_prefix("\u{feff}").lines() {
    line = index + 1
    if unicode.trim(raw).chars.any(is_line_break) {
      fail Mistake { line, message: "this line has an unusual line break in it, so retype that" }
    }

    content = single_spaced(raw)
    if content.is_empty() or content.starts_with("#") { continue }

    if content.strip_prefix("[") is some(rest) {
      title = rest.strip_suffix("]")
        else fail Mistake { line, message: "a section's title has to end with ]" }
      sections.push(Section { line, title: title.trim() })
      continue
    }

    (key, some(value)) = content.cut(':')
      else fail Mistake { line, message: "expected a line such as \"rent: 300 weekly\"" }
    if sections.is_empty() {
      fail Mistake { line, message: "expected a section's title first, such as [move]" }
    }

    entry = Entry { line, key: key.trim().lower_ascii(), value: value.trim() }
    sections[sections.size - 1].unread.push(entry)
  }

  sections
}

// An editor may show a new line after any of these, while here it would be lost in a comment or a
// name.
fn is_line_break(char: Char) -> Bool {
  char is '\r' | '\u{b}' | '\u{c}' | '\u{85}' | '\u{2028}' | '\u{2029}'
}

// Text that's pasted from a listing often has no-break spaces.
fn single_spaced(line: Str) -> Text {
  unicode.trim(line).replace("\u{a0}", " ").words().list().join(" ")
}

// Reads every line that has this key, in order.
pub fn Section.repeated<T: Owned>(
  edit self,
  key: Str,
  parse: fn(Str) -> T fails BadValue,
) -> List<T> {
  // A line stops being unread only by giving a value.
  claim if succeeds {
    @unread == (old @unread).filter(entry => entry.key != key)
      and result.size == (old @unread).count(entry => entry.key == key)
  }

  // So whatever `parse` has checked holds of each value.
  claim if succeeds {
    every value in result {
      any entry in old @unread { parse(entry.value) returns given and given == value }
    }
  }

  var values = List<T>(), first_line: Int? = none
  for entry in @unread {
    if entry.key != key { continue }
    value = parse(entry.value) catch e { fail e.at(entry.line, key) }
    values.push(value)
    first_line = first_line else entry.line
  }

  @unread.retain(entry => entry.key != key)
  @known_keys.push(KnownKey { key, line: first_line })
  values
}

pub fn Section.optional<T: Owned>(edit self, key: Str, parse: fn(Str) -> T fails BadValue) -> T? {
  // A second line with this key is never dropped.
  claim if succeeds {
    @unread == (old @unread).filter(entry => entry.key != key)
      and (old @unread).count(entry => entry.key == key) == if result is none { 0 } else { 1 }
  }

  if @unread.filter(entry => entry.key == key).get(1) is some(second) {
    fail Mistake { line: second.line, message: "[{@title}] already has a \"{key}\" line" }
  }

  var values = @repeated(key, parse)
  values.pop()
}

pub fn Section.required<T: Owned>(edit self, key: Str, parse: fn(Str) -> T fails BadValue) -> T {
  claim if succeeds {
    @unread == (old @unread).filter(entry => entry.key != key)
      and (old @unread).count(entry => entry.key == key) == 1
  }

  @optional(key, parse)
    else fail Mistake { line: @line, message: "[{@title}] needs a \"{key}\" line" }
}

// Returns the first line that has this key, whether or not it has been read.
fn Section.line_of(self, key: Str) -> Int? {
  @known_keys.first_where(known => known.key == key)?.line
    else @unread.first_where(entry => entry.key == key)?.line
}

// Blames this key's line for a problem that only the rest of the plan shows.
pub fn Section.blame(self, key: Str, problem: BadValue) -> Mistake {
  problem.at(@line_of(key), key)
}

// Has `finish` give this reason if it comes to a line with this key, which is left unread.
pub fn Section.rule_out(edit self, key: Str, reason: Str) {
  claim @unread == old @unread

  @ruled_out.push(RuledOut { key, reason })
}

// Call this after reading a section, so that a misspelled key can't drop a cost unnoticed.
pub fn Section.finish(self) {
  claim succeeds == @unread.is_empty()

  entry = @unread.first() else return
  if @ruled_out.first_where(ruled => ruled.key == entry.key) is some(ruled) {
    fail Mistake { line: entry.line, message: "[{@title}] {ruled.reason}" }
  }

  keys = @known_keys.map(known => known.key).join(", ")
  fail Mistake { line: entry.line, message: "[{@title}] has no \"{entry.key}\". It takes: {keys}" }
}
