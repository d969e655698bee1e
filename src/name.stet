// Decides what makes two names the same, on the sheet and after `--drawn`.

import unicode

// Two names are the same exactly when their keys are equal. A key leaves out case, extra spaces,
// invisible characters and the way that accents were typed. It has đ for the Icelandic ð, whose
// capital looks just like Đ.
pub type Name {
  pub readonly text: Text,  // How it's printed, which is as it was typed but for extra spaces.
  pub readonly key: Text,
}
  claim @key == key_of(@text)

pub fn Name.new(typed: Str) -> Name {
  text = tidied(typed)
  key = key_of(text)
  Name { text, key }
}

pub fn is_same_name(a: Str, b: Str) -> Bool { Name(a).key == Name(b).key }

// The two are the same name, and it takes no invisible character or Ð for Đ to explain why.
pub fn Name.is_plainly(self, other: Name) -> Bool {
  unicode.name_key(@text) == unicode.name_key(other.text)
}

pub fn visible(text: Str) -> Text {
  unicode.split_where(text, char => unicode.is_default_ignorable(char)).join("")
}

fn tidied(typed: Str) -> Text { unicode.words(typed).join(" ") }

fn key_of(text: Str) -> Text {
  // Invisible characters go first, since one can stand between two spaces or two accents.
  key = if has_invisible(text) {
    unicode.name_key(tidied(visible(text)))
  } else {
    unicode.name_key(text)
  }

  if key.contains("\u{f0}") { key.replace("\u{f0}", "đ") } else { key }
}

fn has_invisible(text: Str) -> Bool {
  not text.is_ascii() and text.chars.any(char => unicode.is_default_ignorable(char))
}
