// The headings that begin a sheet's lines, and how to spot one that has run into other text.

import unicode
import ./name { Name }

pub table Heading | words: Str {
  positions       | "positions"
  workshop        | "workshop"
  needs           | "needs"
  prefers         | "prefers"
  too_tall_for    | "too tall for"
  protected       | "protected"
}

// Case doesn't matter in a heading. But it isn't a name, so the spaces inside it have to be exact.
pub fn Heading.from_words(words: Str) -> Heading? {
  key = unicode.name_key(words)
  Heading.all.first_where(known => known.words == key)
}

// No other check would notice that one of these lines was lost.
const optional_headings: List<Heading> = [:too_tall_for, :protected]

// Finds an optional line that has run into a workshop's name.
pub fn hidden_in_name(name: Name) -> Heading? {
  optional_headings.first_where(heading => name.key.contains(heading.words))
}

// Finds an optional line that has run into a comment. A line that's simply commented out has its
// heading at the comment's first letter, so the search starts just after that.
pub fn hidden_in_comment(comment: Str) -> Heading? {
  if not comment.has(':') { return none }

  key = Name(comment).key.replace(" :", ":")
  (_, words) =
    unicode.split_prefix_where(key, char => not (unicode.is_letter(char) or unicode.is_digit(char)))
  (first, _) = try words.decode_char(0)
  optional_headings.first_where(heading => words[first.utf8_size()..].contains("{heading.words}:"))
}
