// Reads the sheet on which the village writes down its kiln and its wishes.

import unicode
import ./kiln { Kiln, Need, Position, Workshop, max_workshops }
import ./name { Name, visible }

pub table Heading | words: Str {
  positions       | "positions"
  workshop        | "workshop"
  needs           | "needs"
  prefers         | "prefers"
  too_tall_for    | "too tall for"
  protected       | "protected"
}

pub type Problem =
  | stray_line_break
  | hidden_in_comment(Heading)
  | limit_in_name
  | protection_in_name
  | unknown_heading
  | no_positions
  | no_workshop
  | too_many_workshops
  | repeated(Heading)
  | missing(Heading)
  | parted_from_workshop
  | blank_name
  | invisible_name
  | unprintable_name
  | hash_in_name
  | decimal_comma
  | named_twice(Text)
  | look_alike(Text)
  | unknown_position(Text)
  | bad_need
  | bad_protection

pub data Mistake { line: Int, problem: Problem }

pub fn Problem.message(self) -> Text {
  match self {
    :stray_line_break => "this line has an unusual line break in it, so retype that with Enter"
    :hidden_in_comment(heading) => {
      "\"{heading.words}:\" is inside a comment, so put it on a line of its own, or reword "
        + "the comment"
    }
    :limit_in_name => `"too tall for:" has to be on a line of its own`
    :protection_in_name => {
      `a workshop's name can't contain "protected", which goes on a line of its own`
    }
    :unknown_heading => {
      "expected one of {Heading.all.map(heading => "\"{heading.words}:\"").join(", ")}"
    }
    :no_positions => `the sheet has to begin with the kiln's "positions:"`
    :no_workshop => `a "workshop:" line has to follow the positions`
    :too_many_workshops => "at most {max_workshops} workshops can draw lots"
    :repeated(heading) => "\"{heading.words}:\" was already given"
    :missing(heading) => "this workshop has no \"{heading.words}:\" line"
    :parted_from_workshop => {
      `a blank line parts this line from the "workshop:" line above, so move it under its own `
        + "workshop with no blank line between, or delete it"
    }
    :blank_name => "a name is blank"
    :invisible_name => "a name is blank but for invisible characters, so retype it or delete it"
    :unprintable_name => "a name has a control character in it"
    :hash_in_name => {
      `a name can't contain "#", so take that out, and put any comment on a line of its own`
    }
    :decimal_comma => {
      `a comma is between two digits, so write a decimal as "1.5", or two names as "1, 5"`
    }
    :named_twice(name) => "\"{name}\" is named twice"
    :look_alike(name) => {
      "\"{name}\" is named twice, since an invisible character or \u{d0} for Đ doesn't make a new "
        + "name, so delete or rename one of them"
    }
    :unknown_position(name) => "the kiln has no position called \"{name}\""
    :bad_need => "expected a whole number from 1 to {Int.max_value()}"
    :bad_protection => `expected "yes" or "no"`
  }
}

// A line that isn't blank or a comment.
type Entry {
  line: Int,
  heading: Heading,
  value: Str,
  follows_blank: Bool,  // Whether there's been a blank line since the entry before.
}

fn Entry.mistake(self, take problem: Problem) -> Mistake { Mistake { line: @line, problem } }

pub fn read(text: Str) -> Kiln {
  // A workshop never gets a line that a blank line parts from it.
  claim if succeeds {
    entries_of(text) returns entries and are_together(entries, lines_of(text))
  }

  kiln_from(entries_of(text))
}

// Only a "workshop:" line has a blank line anywhere between it and the entry before.
spec fn are_together(entries: [Entry], lines: [Str]) -> Bool {
  every at in 1..entries.size {
    entries[at].heading is :workshop or not has_blank(lines, entries[at - 1].line, entries[at].line)
  }
}

// Whether a line between those two is blank. Their numbers count from 1.
spec fn has_blank(lines: [Str], above: Int, below: Int) -> Bool {
  any index in 0..lines.size {
    above < index + 1 < below and unicode.trim(lines[index]).is_empty()
  }
}

fn kiln_from(entries: [Entry]) -> Kiln {
  // The kiln has the first line's positions, and a workshop for each "workshop:" line.
  claim if succeeds {
    entries.size > 0
      and names_in(entries[0]).map(name => name.text) == result.positions
      and result.workshops.size == titles_in(entries)
  }

  // Every other line is obeyed by the workshop that it stands under.
  claim if succeeds {
    Positions.read(entries[0]) returns positions
      and are_obeyed(entries, result.workshops, positions)
  }

  // Only a "workshop:" line can follow a blank one.
  claim if succeeds {
    every at in 1..entries.size {
      entries[at].heading is :workshop or not entries[at].follows_blank
    }
  }

  first = entries.first() else fail Mistake { line: 1, problem: :no_positions }
  if first.heading is not :positions { fail first.mistake(:no_positions) }

  positions = Positions.read(first)
  var workshops = List<Workshop>(), names = List<Name>(), rest = entries[1..]
  while rest.first() is some(title) {
    spec done = entries.size - rest.size

    invariant 1 <= done and rest == entries[done..]
    invariant workshops.size == titles_in(entries[..done])
    invariant are_obeyed(entries[..done], workshops, positions)
    invariant every at in 1..done {
      entries[at].heading is :workshop or not entries[at].follows_blank
    }

    if title.heading is :positions { fail title.mistake(:repeated(:positions)) }
    if title.heading is not :workshop { fail title.mistake(:no_workshop) }
    if workshops.size == max_workshops { fail title.mistake(:too_many_workshops) }

    name = name_in(title, title.value)
    if hides(name, :too_tall_for) { fail title.mistake(:limit_in_name) }
    if hides(name, :protected) { fail title.mistake(:protection_in_name) }
    if names.any(other => other.key == name.key) { fail title.mistake(repeat_of(name, names)) }

    end = 1 + (rest[1..].find_where(entry => entry.heading is :workshop) else rest.size - 1)
    workshops.push(read_workshop(title, name.text, rest[1..end], positions))
    names.push(name)
    rest = rest[end..]
  }

  if workshops.is_empty() { fail first.mistake(:no_workshop) }

  Kiln { positions: positions.names.map(name => name.text), workshops }
}

spec fn titles_in(entries: [Entry]) -> Int { entries.count(entry => entry.heading is :workshop) }

// A line belongs to the workshop of the latest "workshop:" line, which may be that line itself.
spec fn are_obeyed(entries: [Entry], workshops: [Workshop], positions: Positions) -> Bool {
  every at in 1..entries.size {
    workshops.get(titles_in(entries[..at + 1]) - 1) is some(workshop)
      and obeys(workshop, entries[at], positions)
  }
}

spec fn obeys(workshop: Workshop, entry: Entry, positions: Positions) -> Bool {
  match entry.heading {
    :positions => false
    :workshop => name_in(entry, entry.value) returns name and workshop.name == name.text
    :needs => entry.value.to_int() == workshop.need
    :prefers => positions.listed_in(entry) returns listed
      and workshop.ranking == listed.filter(position => not workshop.too_tall_for.has(position))
    :too_tall_for => positions.listed_in(entry) returns listed
      and every position: Position { workshop.too_tall_for.has(position) == listed.has(position) }
    :protected => entry.value.lower_ascii() == if workshop.is_protected { "yes" } else { "no" }
  }
}

fn lines_of(text: Str) -> List<Str> { text.trim_prefix("\u{feff}").lines() }

fn entries_of(text: Str) -> List<Entry> {
  claim if succeeds { notes_blanks(result, lines_of(text)) }

  lines = lines_of(text)
  var entries = List<Entry>(), follows_blank = false
  for index, untrimmed in lines {
    invariant if entries.last() is some(last) and has_blank(lines, last.line, index + 1) {
      follows_blank
    }

    line = unicode.trim(untrimmed)
    if line.chars.any(is_line_break) {
      fail Mistake { line: index + 1, problem: :stray_line_break }
    }

    if line.is_empty() {
      follows_blank = true
      continue
    }

    if line.starts_with("#") {
      hidden = heading_hidden_in(line) else continue
      fail Mistake { line: index + 1, problem: :hidden_in_comment(hidden) }
    }

    unknown = Mistake { line: index + 1, problem: :unknown_heading }
    (words, some(value)) = line.cut(':') else fail unknown
    key = unicode.name_key(words)
    heading = Heading.all.first_where(known => known.words == key) else fail unknown
    entries.push(Entry { line: index + 1, heading, value: unicode.trim(value), follows_blank })
    follows_blank = false
  }

  entries
}

// Every entry that a blank line parts from the one before says so.
spec fn notes_blanks(entries: [Entry], lines: [Str]) -> Bool {
  every at in 1..entries.size {
    entries[at].follows_blank or not has_blank(lines, entries[at - 1].line, entries[at].line)
  }
}

// An editor may start a new line at any of these. What its user sees as a "too tall for:" line
// would then be lost in the comment or the name before it.
fn is_line_break(char: Char) -> Bool {
  char is '\r' | '\u{b}' | '\u{c}' | '\u{85}' | '\u{2028}' | '\u{2029}'
}

// No other check notices if an optional line runs into the workshop's name.
fn hides(name: Name, optional: Heading) -> Bool { name.key.contains(optional.words) }

// Finds an optional line that has run into a comment. A line that's simply commented out has its
// heading at the comment's first letter, so the search starts just after that.
fn heading_hidden_in(comment: Str) -> Heading? {
  if not comment.has(':') { return none }

  key = Name(comment).key.replace(" :", ":")
  (_, words) =
    unicode.split_prefix_where(key, char => not (unicode.is_letter(char) or unicode.is_digit(char)))
  (first, _) = try words.decode_char(0)
  [Heading.too_tall_for, :protected].first_where(
    optional => words[first.utf8_size()..].contains("{optional.words}:")
  )
}

fn read_workshop(
  title: Entry,
  take name: Text,
  details: [Entry],
  positions: Positions,
) -> Workshop {
  // The workshop has the need, ranking, height limits and protection that its lines give, in full.
  claim if succeeds {
    result.name == name and every entry in details {
      entry.heading is not :workshop and obeys(result, entry, positions)
    }
  }

  // The workshop ranks no position whose name is on its "too tall for:" line.
  claim every entry in details {
    if succeeds and entry.heading is :too_tall_for and names_in(entry) returns names {
      every name_given in names {
        every position in result.ranking {
          position < positions.names.size and positions.names[position].key != name_given.key
        }
      }
    }
  }

  // No blank line parts any of its lines from its name.
  claim if succeeds {
    every entry in details { not entry.follows_blank }
  }

  // Pots fit everywhere unless the sheet says otherwise.
  claim if succeeds {
    result.too_tall_for.is_empty() or details.any(entry => entry.heading is :too_tall_for)
  }

  // A workshop is only protected if the sheet says so.
  claim if succeeds and result.is_protected { details.any(entry => entry.heading is :protected) }

  var need: Need? = none, prefers: List<Position>? = none, too_tall_for = Set<Position>()
  var is_protected = false
  for at, entry in details {
    invariant not is_protected or details[..at].any(seen => seen.heading is :protected)
    invariant too_tall_for.is_empty() or details[..at].any(seen => seen.heading is :too_tall_for)
    invariant if prefers is some(listed) {
      every position in listed { position < positions.names.size }
    }

    invariant every seen in details[..at] {
      if seen.heading is :too_tall_for and names_in(seen) returns names {
        every name_given in names {
          every position in 0..positions.names.size {
            too_tall_for.has(position) or positions.names[position].key != name_given.key
          }
        }
      }
    }

    invariant every seen in details[..at] {
      match seen.heading {
        :positions | :workshop => false
        :needs => need is some(number) and seen.value.to_int() == number
        :prefers => positions.listed_in(seen) returns listed and prefers == listed
        :too_tall_for => positions.listed_in(seen) returns listed
          and every position: Position { too_tall_for.has(position) == listed.has(position) }
        :protected => seen.value.lower_ascii() == if is_protected { "yes" } else { "no" }
      }
    }

    // A second "positions:" line belongs to no workshop, and is refused below.
    if entry.follows_blank and entry.heading is not :positions {
      fail entry.mistake(:parted_from_workshop)
    }

    if details[..at].any(earlier => earlier.heading == entry.heading) {
      fail entry.mistake(:repeated(entry.heading))
    }

    match entry.heading {
      :needs => need = need_in(entry)
      :prefers => prefers = positions.listed_in(entry)
      :too_tall_for => too_tall_for = Set.of(positions.listed_in(entry))
      :protected => is_protected = protection_in(entry)
      :positions | :workshop => fail entry.mistake(:repeated(entry.heading))
    }
  }

  Workshop.new(
    name,
    need else fail title.mistake(:missing(:needs)),
    prefers else fail title.mistake(:missing(:prefers)),
    too_tall_for,
    is_protected,
  )
}

fn need_in(entry: Entry) -> Need {
  number = entry.value.to_int() else fail entry.mistake(:bad_need)
  Need.of(number) else fail entry.mistake(:bad_need)
}

fn protection_in(entry: Entry) -> Bool {
  match entry.value.lower_ascii() {
    "yes" => true
    "no" => false
    else => fail entry.mistake(:bad_protection)
  }
}

// The kiln's positions, and a way to find one by its name.
type Positions { names: List<Name>, by_key: Map<Text, Position> }
  claim are_different(@names)
  claim every key, position in @by_key { position < @names.size and @names[position].key == key }

fn Positions.read(entry: Entry) -> Positions {
  claim if succeeds { result.names == names_in(entry) }

  names = names_in(entry)
  if names.is_empty() { fail entry.mistake(:no_positions) }

  var by_key = Map<Text, Position>()
  for position, name in names { by_key[name.key] = position }
  Positions { names, by_key }
}

fn Positions.listed_in(self, entry: Entry) -> List<Position> {
  // Each name in the list stands for the position that has that name, and none is left out.
  claim if succeeds {
    names_in(entry) returns names and result.size == names.size and every at, position in result {
      position < @names.size and @names[position].key == names[at].key
    }
  }

  names_in(entry).map(name => {
    @by_key.get(name.key) else fail entry.mistake(:unknown_position(name.text))
  })
}

// Reads names that are separated by commas. There may be none, but no two may be the same.
fn names_in(entry: Entry) -> List<Name> {
  claim if succeeds and entry.value.is_empty() { result.is_empty() }
  claim if succeeds and not entry.value.is_empty() {
    result.size == entry.value.parts(',').size and every at, typed in entry.value.parts(',') {
      name_in(entry, typed) returns name and result[at] == name
    }
  }

  claim if succeeds { are_different(result) }

  var names = List<Name>(), keys = Set<Text>()
  if entry.value.is_empty() { return names }
  if has_decimal_comma(visible(entry.value)) { fail entry.mistake(:decimal_comma) }

  for typed in entry.value.split(',') {
    invariant _rest.remaining() == entry.value.parts(',')[names.size..]
    invariant every at, name in names {
      name_in(entry, entry.value.parts(',')[at]) returns tidy and name == tidy
    }

    invariant are_different(names) and every name in names { keys.has(name.key) }

    name = name_in(entry, typed)
    if not keys.add(name.key) { fail entry.mistake(repeat_of(name, names)) }
    names.push(name)
  }

  names
}

// Splitting "Kệ 1,5 m" would make two positions of one.
fn has_decimal_comma(list: [u8]) -> Bool {
  for at in 1..list.size - 1 {
    if list[at] == ',' and list[at - 1].is_digit() and list[at + 1].is_digit() { return true }
  }

  false
}

spec fn are_different(names: [Name]) -> Bool {
  every at in 0..names.size {
    every earlier in 0..at { names[earlier].key != names[at].key }
  }
}

fn name_in(entry: Entry, typed: Str) -> Name {
  name = Name(typed)
  if name.text.is_empty() { fail entry.mistake(:blank_name) }
  if name.text.chars.any(char => char.is_unsafe_to_print()) {
    fail entry.mistake(:unprintable_name)
  }

  if name.key.is_empty() { fail entry.mistake(:invisible_name) }
  if name.text.has('#') { fail entry.mistake(:hash_in_name) }

  name
}

// If the two spellings look the same, the sheet's writer needs to be told why they're one name.
fn repeat_of(name: Name, earlier: [Name]) -> Problem {
  is_plain = earlier.any(other => other.is_plainly(name))
  if is_plain { :named_twice(name.text) } else { :look_alike(name.text) }
}
