// Splits a sheet into its lines, and each line into a heading and a value.

import unicode
import ./heading { Heading, hidden_in_comment }
import ./mistake { Mistake, Problem }

// A line that isn't blank or a comment.
pub data Entry {
  line: Int,
  heading: Heading,
  value: Str,
  follows_blank: Bool,  // Whether there's been a blank line since the entry before.
}

pub fn Entry.mistake(self, take problem: Problem) -> Mistake { Mistake { line: @line, problem } }

pub fn lines_of(text: Str) -> List<Str> { text.trim_prefix("\u{feff}").lines() }

pub fn entries_of(text: Str) -> List<Entry> {
  // This is a step toward the blank-line rule, `sheet.are_together`.
  claim if succeeds {
    every at in 1..result.size {
      result[at].follows_blank
        or not has_blank(lines_of(text), result[at - 1].line, result[at].line)
    }
  }

  lines = lines_of(text)
  var entries = List<Entry>(), follows_blank = false
  for index, untrimmed in lines {
    invariant if entries.last() is some(last) and has_blank(lines, last.line, index + 1) {
      follows_blank
    }

    line = unicode.trim(untrimmed)
    if line.chars.any(is_line_break) {
      fail Mistake { line: index + 1, problem: :stray_line_break }
    }

    if line.is_empty() {
      follows_blank = true
      continue
    }

    if line.starts_with("#") {
      hidden = hidden_in_comment(line) else continue
      fail Mistake { line: index + 1, problem: :hidden_in_comment(hidden) }
    }

    unknown = Mistake { line: index + 1, problem: :unknown_heading }
    (words, some(value)) = line.cut(':') else fail unknown
    heading = Heading.from_words(words) else fail unknown
    entries.push(Entry { line: index + 1, heading, value: unicode.trim(value), follows_blank })
    follows_blank = false
  }

  entries
}

// Whether a line between those two is blank. Their numbers count from 1.
pub spec fn has_blank(lines: [Str], above: Int, below: Int) -> Bool {
  any index in 0..lines.size {
    above < index + 1 < below and unicode.trim(lines[index]).is_empty()
  }
}

// An editor may start a new line at any of these. What its user sees as a "too tall for:" line
// would then be lost in the comment or the name before it.
fn is_line_break(char: Char) -> Bool {
  char is '\r' | '\u{b}' | '\u{c}' | '\u{85}' | '\u{2028}' | '\u{2029}'
}
