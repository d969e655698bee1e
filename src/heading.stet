// The headings that begin a sheet's lines, and how to spot one that has run into other text.

import unicode
import ./name { Name }

pub table Heading | words: Str {
  positions       | "positions"
  workshop        | "workshop"
  needs           | "needs"
  prefers         | "prefers"
  too_tall_for    | "too tall for"
  protected       | "protected"
}

// No other check notices if an optional line runs into the workshop's name.
pub fn hides(name: Name, optional: Heading) -> Bool { name.key.contains(optional.words) }

// Finds an optional line that has run into a comment. A line that's simply commented out has its
// heading at the comment's first letter, so the search starts just after that.
pub fn heading_hidden_in(comment: Str) -> Heading? {
  if not comment.has(':') { return none }

  key = Name(comment).key.replace(" :", ":")
  (_, words) =
    unicode.split_prefix_where(key, char => not (unicode.is_letter(char) or unicode.is_digit(char)))
  (first, _) = try words.decode_char(0)
  [Heading.too_tall_for, :protected].first_where(
    optional => words[first.utf8_size()..].contains("{optional.words}:")
  )
}
