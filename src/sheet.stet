// Builds the kiln from the sheet on which the village writes down its positions and its wishes.

import ./entry { Entry, entries_of, has_blank, lines_of }
import ./heading { hidden_in_name }
import ./kiln { Kiln, Need, Position, Workshop, max_workshops }
import ./mistake { Mistake }
import ./name { Name }
import ./name_list { Positions, name_in, names_in, repeat_of }

pub fn read(text: Str) -> Kiln {
  // The sheet is obeyed in full, or else refused.
  claim if succeeds {
    entries_of(text) returns entries and is_kiln_of(result, entries)
  }

  // A workshop never gets a line that a blank line parts from it.
  claim if succeeds {
    entries_of(text) returns entries and are_together(entries, lines_of(text))
  }

  entries = entries_of(text)
  first = entries.first() else fail Mistake { line: 1, problem: :no_positions }
  if first.heading is not :positions { fail first.mistake(:no_positions) }

  positions = Positions.read(first)
  var workshops = List<Workshop>(), names = List<Name>(), rest = entries[1..]
  while rest.first() is some(title) {
    spec done = entries.size - rest.size

    invariant 1 <= done and rest == entries[done..]
    invariant workshops.size == titles_in(entries[..done])
    invariant are_obeyed(entries[..done], workshops, positions)
    invariant are_together(entries[..done], lines_of(text))

    if title.heading is :positions { fail title.mistake(:repeated(:positions)) }
    if title.heading is not :workshop { fail title.mistake(:no_workshop) }
    if workshops.size == max_workshops { fail title.mistake(:too_many_workshops) }

    name = name_in(title, title.value)
    if hidden_in_name(name) is some(hidden) { fail title.mistake(:hidden_in_name(hidden)) }
    if names.any(other => other.key == name.key) { fail title.mistake(repeat_of(name, names)) }

    end = 1 + (rest[1..].find_where(entry => entry.heading is :workshop) else rest.size - 1)
    workshops.push(read_workshop(title, name.text, rest[1..end], positions))
    prove titles_in(rest[1..end]) == 0
    prove entries[..done + end] == entries[..done + 1] + rest[1..end]
    names.push(name)
    rest = rest[end..]
  }

  if workshops.is_empty() { fail first.mistake(:no_workshop) }

  Kiln { positions: positions.names.map(name => name.text), workshops }
}

// The kiln has the first line's positions, and a workshop for each "workshop:" line. Every other
// line is obeyed by the workshop that it stands under.
spec fn is_kiln_of(kiln: Kiln, entries: [Entry]) -> Bool {
  entries.size > 0
    and names_in(entries[0]) returns names
    and kiln.positions == names.map(name => name.text)
    and kiln.workshops.size == titles_in(entries)
    and Positions.read(entries[0]) returns positions
    and are_obeyed(entries, kiln.workshops, positions)
}

spec fn titles_in(entries: [Entry]) -> Int { entries.count(entry => entry.heading is :workshop) }

// A line belongs to the workshop of the latest "workshop:" line, which may be that line itself.
spec fn are_obeyed(entries: [Entry], workshops: [Workshop], positions: Positions) -> Bool {
  every at in 1..entries.size {
    workshops.get(titles_in(entries[..at + 1]) - 1) is some(workshop)
      and obeys(workshop, entries[at], positions)
  }
}

spec fn obeys(workshop: Workshop, entry: Entry, positions: Positions) -> Bool {
  match entry.heading {
    :positions => false
    :workshop => name_in(entry, entry.value) returns name and workshop.name == name.text
    :needs => entry.value.to_int() == workshop.need
    :prefers => positions.listed_in(entry) returns listed
      and workshop.ranking == listed.filter(position => not workshop.too_tall_for.has(position))
    :too_tall_for => positions.listed_in(entry) returns listed
      and every position: Position { workshop.too_tall_for.has(position) == listed.has(position) }
    :protected => entry.value.lower_ascii() == if workshop.is_protected { "yes" } else { "no" }
  }
}

// The blank-line rule: only a "workshop:" line has a blank line anywhere between it and the entry
// before. To keep it, `entries_of` marks each entry that follows a blank line, and `read_workshop`
// refuses the marked ones.
spec fn are_together(entries: [Entry], lines: [Str]) -> Bool {
  every at in 1..entries.size {
    entries[at].heading is :workshop or not has_blank(lines, entries[at - 1].line, entries[at].line)
  }
}

// `details` has every entry between the title and the next "workshop:" line. So a second
// "positions:" line among them is reported here, before any line is found to be missing.
fn read_workshop(
  title: Entry,
  take name: Text,
  details: [Entry],
  positions: Positions,
) -> Workshop {
  // The workshop has the need, ranking, height limits and protection that its lines give, in full.
  claim if succeeds {
    result.name == name and every entry in details {
      entry.heading is not :workshop and obeys(result, entry, positions)
    }
  }

  // The workshop ranks no position whose name is on its "too tall for:" line.
  claim every entry in details {
    if succeeds and entry.heading is :too_tall_for and names_in(entry) returns names {
      every name_given in names {
        every position in result.ranking {
          position < positions.names.size and positions.names[position].key != name_given.key
        }
      }
    }
  }

  // This is a step toward the blank-line rule, `are_together`.
  claim if succeeds {
    every entry in details { not entry.follows_blank }
  }

  // Pots fit everywhere unless the sheet says otherwise.
  claim if succeeds {
    result.too_tall_for.is_empty() or details.any(entry => entry.heading is :too_tall_for)
  }

  // A workshop is only protected if the sheet says so.
  claim if succeeds and result.is_protected { details.any(entry => entry.heading is :protected) }

  var need: Need? = none, prefers: List<Position>? = none, too_tall_for = Set<Position>()
  var is_protected = false
  for at, entry in details {
    invariant not is_protected or details[..at].any(seen => seen.heading is :protected)
    invariant too_tall_for.is_empty() or details[..at].any(seen => seen.heading is :too_tall_for)
    invariant if prefers is some(listed) {
      every position in listed { position < positions.names.size }
    }

    invariant every seen in details[..at] {
      match seen.heading {
        :positions | :workshop => false
        :needs => need is some(number) and seen.value.to_int() == number
        :prefers => positions.listed_in(seen) returns listed and prefers == listed
        :too_tall_for => positions.listed_in(seen) returns listed
          and every position: Position { too_tall_for.has(position) == listed.has(position) }
        :protected => seen.value.lower_ascii() == if is_protected { "yes" } else { "no" }
      }
    }

    is_repeated = details[..at].any(earlier => earlier.heading == entry.heading)
    match entry.heading {
      :positions | :workshop => fail entry.mistake(:repeated(entry.heading))
      _ if entry.follows_blank => fail entry.mistake(:parted_from_workshop)
      _ if is_repeated => fail entry.mistake(:repeated(entry.heading))
      :needs => need = need_in(entry)
      :prefers => prefers = positions.listed_in(entry)
      :too_tall_for => too_tall_for = Set.of(positions.listed_in(entry))
      :protected => is_protected = protection_in(entry)
    }
  }

  Workshop.new(
    name,
    need else fail title.mistake(:missing(:needs)),
    prefers else fail title.mistake(:missing(:prefers)),
    too_tall_for,
    is_protected,
  )
}

fn need_in(entry: Entry) -> Need {
  number = entry.value.to_int() else fail entry.mistake(:bad_need)
  Need.of(number) else fail entry.mistake(:bad_need)
}

fn protection_in(entry: Entry) -> Bool {
  match entry.value.lower_ascii() {
    "yes" => true
    "no" => false
    else => fail entry.mistake(:bad_protection)
  }
}
