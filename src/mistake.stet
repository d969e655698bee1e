// What can be wrong with a sheet, and how each thing is explained to its writer.

import ./heading { Heading }
import ./kiln { max_workshops }

pub type Problem =
  | stray_line_break
  | hidden_in_comment(Heading)
  | hidden_in_name(Heading)
  | unknown_heading
  | no_positions
  | no_workshop
  | too_many_workshops
  | repeated(Heading)
  | missing(Heading)
  | parted_from_workshop
  | blank_name
  | invisible_name
  | unprintable_name
  | hash_in_name
  | decimal_comma
  | named_twice(Text)
  | look_alike(Text)
  | unknown_position(Text)
  | bad_need
  | bad_protection

pub data Mistake { line: Int, problem: Problem }

pub fn Problem.message(self) -> Text {
  match self {
    :stray_line_break => "this line has an unusual line break in it, so retype that with Enter"
    :hidden_in_comment(heading) => {
      "\"{heading.words}:\" is inside a comment, so put it on a line of its own, or reword "
        + "the comment"
    }
    :hidden_in_name(:protected) => {
      `a workshop's name can't contain "protected", which goes on a line of its own`
    }
    :hidden_in_name(heading) => "\"{heading.words}:\" has to be on a line of its own"
    :unknown_heading => {
      "expected one of {Heading.all.map(heading => "\"{heading.words}:\"").join(", ")}"
    }
    :no_positions => `the sheet has to begin with the kiln's "positions:"`
    :no_workshop => `a "workshop:" line has to follow the positions`
    :too_many_workshops => "at most {max_workshops} workshops can draw lots"
    :repeated(heading) => "\"{heading.words}:\" was already given"
    :missing(heading) => "this workshop has no \"{heading.words}:\" line"
    :parted_from_workshop => {
      `a blank line parts this line from the "workshop:" line above, so move it under its own `
        + "workshop with no blank line between, or delete it"
    }
    :blank_name => "a name is blank"
    :invisible_name => "a name is blank but for invisible characters, so retype it or delete it"
    :unprintable_name => "a name has a control character in it"
    :hash_in_name => {
      `a name can't contain "#", so take that out, and put any comment on a line of its own`
    }
    :decimal_comma => {
      `a comma is between two digits, so write a decimal as "1.5", or two names as "1, 5"`
    }
    :named_twice(name) => "\"{name}\" is named twice"
    :look_alike(name) => {
      "\"{name}\" is named twice, since an invisible character or \u{d0} for Đ doesn't make a new "
        + "name, so delete or rename one of them"
    }
    :unknown_position(name) => "the kiln has no position called \"{name}\""
    :bad_need => "expected a whole number from 1 to {Int.max_value()}"
    :bad_protection => `expected "yes" or "no"`
  }
}
