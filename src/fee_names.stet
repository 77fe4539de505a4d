// Looks for a timing or an amount in a fee's name, where it would have no effect. "25 at start for
// parking monthly" would be charged once, and "25 monthly for 3 months" for the whole tenancy.
import unicode

const repeating_words = [
  "per", "each", "every", "twice", "days", "nights", "week", "weeks", "fortnight", "month",
  "months", "quarter", "year", "years", "annum", "pw", "pcw", "pppw", "pm", "pcm", "ppcm", "pppm",
  "pq", "pa", "wk", "wks", "wkly", "mo", "mos", "mth", "mths", "mthly", "qtr", "qtrly", "yr", "yrs",
]

// These are also found at the end of a word, as in "biweekly".
const repeating_endings = [
  "daily", "nightly", "weekly", "monthly", "quarterly", "yearly", "annual", "annually",
]

// "day" and "night" don't count alone, so that "moving day van" is a name.
const timing_phrases = ["a day", "a night", "p w", "p m", "p a", "p c m", "at end"]

const occasions = [
  "end of", "the end", "exit", "leave", "leaving", "departure", "move out", "moving out", "moveout",
  "check out", "checkout", "renewal", "january", "february", "march", "april", "may", "june",
  "july", "august", "september", "october", "november", "december", "jan", "feb", "mar", "apr",
  "jun", "jul", "aug", "sep", "sept", "oct", "nov", "dec",
]

// Whether the name says how often the fee is paid, or gives a date.
pub fn states_timing(name: Str) -> Bool {
  words = words_of(name)
  has_date(name)
    or words.any(word => repeating_words.has(word))
    or words.any(word => repeating_endings.any(ending => word.ends_with(ending)))
    or timing_phrases.any(phrase => has_phrase(words, phrase))
    or name.split('/').list()[1..].any(rest => words_of(rest).first() is some("day" | "night"))
}

// Whether the name points to one time, as "exit cleaning" and "June parking" do. That's harmless
// only if the fee also has a day of its own.
pub fn names_an_occasion(name: Str) -> Bool {
  words = words_of(name)
  occasions.any(phrase => has_phrase(words, phrase))
}

// Whether the name has a number of its own, as "parking + £40 storage" does. One that's part of a
// word, as in "24/7 gym" or "bay B12", isn't an amount.
pub fn has_amount(name: Str) -> Bool {
  unicode
    .split_where(name, char => not unicode.is_letter(char) and char is not '0'..='9' | '-' | '/')
    .any(word => word.trim_chars(joiners).parse_digits(10) is not none)
}

const joiners = ascii_set("-/")

// Returns the runs of letters, so that no punctuation or digit can hide a word.
fn words_of(name: Str) -> List<Text> {
  unicode
    .split_where(name, char => not unicode.is_letter(char))
    .filter(word => not word.is_empty())
    .map(word => word.lower_ascii())
}

fn has_phrase(words: [Text], phrase: Str) -> Bool { " {words.join(" ")} ".contains(" {phrase} ") }

// Finds three numbers that are joined as in 2027-02-10, 10/2/27 or 10.02.2027.
fn has_date(name: Str) -> Bool {
  runs = unicode.split_where(name, char => char is not '0'..='9' | '-' | '/' | '.')
  runs.any(run => run.split_in(date_separators).filter(number => not number.is_empty()).size >= 3)
}

const date_separators = ascii_set("-/.")
