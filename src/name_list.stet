// Reads the names on a sheet's line, and finds the positions that they stand for.

import ./entry { Entry }
import ./kiln { Position }
import ./mistake { Problem }
import ./name { Name, visible }

// The kiln's positions, and a way to find one by its name.
pub type Positions { pub readonly names: List<Name>, by_key: Map<Text, Position> }
  claim are_different(@names)
  claim every key, position in @by_key { position < @names.size and @names[position].key == key }

pub fn Positions.read(entry: Entry) -> Positions {
  claim if succeeds { result.names == names_in(entry) }

  names = names_in(entry)
  if names.is_empty() { fail entry.mistake(:no_positions) }

  var by_key = Map<Text, Position>()
  for position, name in names { by_key[name.key] = position }
  Positions { names, by_key }
}

pub fn Positions.listed_in(self, entry: Entry) -> List<Position> {
  // Each name in the list stands for the position that has that name, and none is left out.
  claim if succeeds {
    names_in(entry) returns names and result.size == names.size and every at, position in result {
      position < @names.size and @names[position].key == names[at].key
    }
  }

  names_in(entry).map(name => {
    @by_key.get(name.key) else fail entry.mistake(:unknown_position(name.text))
  })
}

// Reads names that are separated by commas. There may be none, but no two may be the same.
pub fn names_in(entry: Entry) -> List<Name> {
  claim if succeeds and entry.value.is_empty() { result.is_empty() }
  claim if succeeds and not entry.value.is_empty() {
    result.size == entry.value.parts(',').size and every at, typed in entry.value.parts(',') {
      name_in(entry, typed) returns name and result[at] == name
    }
  }

  claim if succeeds { are_different(result) }

  var names = List<Name>(), keys = Set<Text>()
  if entry.value.is_empty() { return names }
  if has_decimal_comma(visible(entry.value)) { fail entry.mistake(:decimal_comma) }

  for typed in entry.value.split(',') {
    invariant _rest.remaining() == entry.value.parts(',')[names.size..]
    invariant every at, name in names {
      name_in(entry, entry.value.parts(',')[at]) returns tidy and name == tidy
    }

    invariant are_different(names) and every name in names { keys.has(name.key) }

    name = name_in(entry, typed)
    if not keys.add(name.key) { fail entry.mistake(repeat_of(name, names)) }
    names.push(name)
  }

  names
}

// Splitting "Kệ 1,5 m" would make two positions of one.
fn has_decimal_comma(list: [u8]) -> Bool {
  for at in 1..list.size - 1 {
    if list[at] == ',' and list[at - 1].is_digit() and list[at + 1].is_digit() { return true }
  }

  false
}

pub spec fn are_different(names: [Name]) -> Bool {
  every at in 0..names.size {
    every earlier in 0..at { names[earlier].key != names[at].key }
  }
}

pub fn name_in(entry: Entry, typed: Str) -> Name {
  name = Name(typed)
  if name.text.is_empty() { fail entry.mistake(:blank_name) }
  if name.text.chars.any(char => char.is_unsafe_to_print()) {
    fail entry.mistake(:unprintable_name)
  }

  if name.key.is_empty() { fail entry.mistake(:invisible_name) }
  if name.text.has('#') { fail entry.mistake(:hash_in_name) }

  name
}

// If the two spellings look the same, the sheet's writer needs to be told why they're one name.
pub fn repeat_of(name: Name, earlier: [Name]) -> Problem {
  is_plain = earlier.any(other => other.is_plainly(name))
  if is_plain { :named_twice(name.text) } else { :look_alike(name.text) }
}
