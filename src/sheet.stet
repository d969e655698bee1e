// Reads the sheet on which the village writes down its kiln and its wishes.

import unicode
import ./kiln { Kiln, Need, Position, Workshop, max_workshops }

pub table Heading | words: Str {
  positions       | "positions"
  workshop        | "workshop"
  needs           | "needs"
  prefers         | "prefers"
  too_tall_for    | "too tall for"
}

pub type Problem =
  | unknown_heading
  | no_positions
  | no_workshop
  | too_many_workshops
  | repeated(Heading)
  | missing(Heading)
  | blank_name
  | unprintable_name
  | named_twice(Text)
  | unknown_position(Text)
  | bad_need

pub data Mistake { line: Int, problem: Problem }

pub fn Problem.message(self) -> Text {
  match self {
    :unknown_heading => {
      "expected one of {Heading.all.map(heading => "\"{heading.words}:\"").join(", ")}"
    }
    :no_positions => `the sheet has to begin with the kiln's "positions:"`
    :no_workshop => `a "workshop:" line has to follow the positions`
    :too_many_workshops => "at most {max_workshops} workshops can draw lots"
    :repeated(heading) => "\"{heading.words}:\" was already given"
    :missing(heading) => "this workshop has no \"{heading.words}:\" line"
    :blank_name => "a name is blank"
    :unprintable_name => "a name has a control character in it"
    :named_twice(name) => "\"{name}\" is named twice"
    :unknown_position(name) => "the kiln has no position called \"{name}\""
    :bad_need => "expected a whole number from 1 to {Int.max_value()}"
  }
}

// A line that isn't blank or a comment.
type Entry { line: Int, heading: Heading, value: Str }

fn Entry.mistake(self, take problem: Problem) -> Mistake { Mistake { line: @line, problem } }

pub fn read(text: Str) -> Kiln {
  entries = entries_of(text)
  first = entries.first() else fail Mistake { line: 1, problem: :no_positions }
  if first.heading is not :positions { fail first.mistake(:no_positions) }

  positions = names_in(first)
  if positions.is_empty() { fail first.mistake(:no_positions) }

  var by_key = Map<Text, Position>()
  for position, name in positions { by_key[unicode.name_key(name)] = position }

  var workshops = List<Workshop>(), keys = Set<Text>(), rest = entries[1..]
  while rest.first() is some(title) {
    if title.heading is :positions { fail title.mistake(:repeated(:positions)) }
    if title.heading is not :workshop { fail title.mistake(:no_workshop) }
    if workshops.size == max_workshops { fail title.mistake(:too_many_workshops) }

    name = name_in(title, title.value)
    if not keys.add(unicode.name_key(name)) { fail title.mistake(:named_twice(name)) }

    end = 1 + (rest[1..].find_where(entry => entry.heading is :workshop) else rest.size - 1)
    workshops.push(read_workshop(title, name, rest[1..end], by_key))
    rest = rest[end..]
  }

  if workshops.is_empty() { fail first.mistake(:no_workshop) }

  Kiln { positions, workshops }
}

fn entries_of(text: Str) -> List<Entry> {
  var entries = List<Entry>()
  for index, untrimmed in text.trim_prefix("\u{feff}").lines() {
    line = unicode.trim(untrimmed)
    if line.is_empty() or line.starts_with("#") { continue }

    unknown = Mistake { line: index + 1, problem: :unknown_heading }
    (words, some(value)) = line.cut(':') else fail unknown
    key = unicode.name_key(words)
    heading = Heading.all.first_where(known => known.words == key) else fail unknown
    entries.push(Entry { line: index + 1, heading, value: unicode.trim(value) })
  }

  entries
}

fn read_workshop(
  title: Entry,
  take name: Text,
  details: [Entry],
  by_key: Map<Text, Position>,
) -> Workshop {
  var need: Need? = none, prefers: List<Position>? = none, too_tall_for = Set<Position>()
  for at, entry in details {
    if details[..at].any(earlier => earlier.heading == entry.heading) {
      fail entry.mistake(:repeated(entry.heading))
    }

    match entry.heading {
      :needs => need = need_in(entry)
      :prefers => prefers = positions_in(entry, by_key)
      :too_tall_for => too_tall_for = Set.of(positions_in(entry, by_key))
      :positions | :workshop => fail entry.mistake(:repeated(entry.heading))
    }
  }

  Workshop.new(
    name,
    need else fail title.mistake(:missing(:needs)),
    prefers else fail title.mistake(:missing(:prefers)),
    too_tall_for,
  )
}

fn need_in(entry: Entry) -> Need {
  number = entry.value.to_int() else fail entry.mistake(:bad_need)
  Need.of(number) else fail entry.mistake(:bad_need)
}

fn positions_in(entry: Entry, by_key: Map<Text, Position>) -> List<Position> {
  names_in(entry).map(name => {
    by_key.get(unicode.name_key(name)) else fail entry.mistake(:unknown_position(name))
  })
}

// Reads names that are separated by commas. There may be none, but no two may be the same.
fn names_in(entry: Entry) -> List<Text> {
  var names = List<Text>(), keys = Set<Text>()
  if entry.value.is_empty() { return names }

  for typed in entry.value.split(',') {
    name = name_in(entry, typed)
    if not keys.add(unicode.name_key(name)) { fail entry.mistake(:named_twice(name)) }
    names.push(name)
  }

  names
}

fn name_in(entry: Entry, typed: Str) -> Text {
  name = unicode.words(typed).join(" ")
  if name.is_empty() { fail entry.mistake(:blank_name) }
  if name.char_list().any(char => char.is_unsafe_to_print()) {
    fail entry.mistake(:unprintable_name)
  }

  name
}
