// An optional line that has run into a name or a comment is never lost there.
import ./sheet { read }
import ./sheet_helpers { line_refused, mistake_in, start, whole }

fn optional_line() -> Str {
  each("too tall for: a", "TOO Tall For :a", "too tall for:", "protected: yes", "Protected\t: no")
}

test "a height limit that's typed beside a workshop's name isn't lost in that name" {
  expect mistake_in("positions: a\nworkshop: Lan, too tall for: a\nneeds: 1\nprefers: a")
    == (2, :hidden_in_name(:too_tall_for))
}

test "protection that's typed beside a workshop's name isn't lost in that name" {
  name = each("Lan protected: yes", "Lan (PROTECTED)", "Unprotected")
  expect mistake_in("positions: a\nworkshop: {name}\nneeds: 1\nprefers: a")
    == (2, :hidden_in_name(:protected))
  expect mistake_in("positions: Protected\nworkshop: Lan\nneeds: 1\nprefers: protected") == none
}

test "an optional line that has run into a comment is refused" {
  comment = each("# big jars", " #Chum lớn.", "# đ", "#2", "# too tall for: b", "# protected: no")
  run_together = "{comment}{each("", " ", "\t", ", ", " # ")}{optional_line()}"
  expect line_refused("{whole}{run_together}") == 5
  expect line_refused("{run_together}\n{whole}") == 1
}

test "the mistake says which line has run into a comment" {
  expect mistake_in("{start}# jars too tall for: a") == (3, :hidden_in_comment(:too_tall_for))
  expect mistake_in("{start}# agreed protected: yes") == (3, :hidden_in_comment(:protected))
}

test "a line that's simply commented out stays a comment" {
  mark = each("#", "# ", "  #\t", "## ", "# # ", "# - ")
  expect read("{whole}{mark}{optional_line()}") == read(whole)
}

test "a comment can speak of height and protection" {
  comment = each("# big jars, too tall for the top: ask Lan", "# Lan is protected", "#1, #2: low")
  expect read("{whole}{comment}") == read(whole)
}
