// Checks corrections against the objects that are known, and derives each one's new number.
import ./corrections { Change, Corrections }
import ./numbers { Number }
import ./refusal { refuse_if_any }

// What an object has on disk under its own number.
pub type Evidence = files | only_folders

// An object is known from what's on disk, or from an earlier job that renumbered it.
pub data Catalog { on_disk: Map<Number, Evidence>, recorded: Set<Number> }

fn Catalog.numbers_on_disk(self) -> Set<Number> {
  claim every number: Number { result.has(number) == @on_disk.has(number) }

  var found = Set<Number>()
  for number, _ in @on_disk { found.add(number) }
  found
}

pub data Renumbering {
  // Each known number that's corrected or follows its parent, in catalog order.
  changes: List<Change>,
  // Sets that end because one of their own parts takes their place, as when 3a becomes 3.
  dissolved: List<Number>,
}

// Whether the number's holder gets a number, or else its place goes to what was inside it.
spec fn is_accounted_for(number: Number, corrections: Corrections) -> Bool {
  corrections.successor(number) is not none
    or corrections.origin(corrections.destination(number)).is_strictly_within(number)
}

pub spec fn are_changes_of(
  changes: [Change],
  formers: Set<Number>,
  corrections: Corrections,
) -> Bool {
  (every change in changes { corrections.successor(change.former) == change.new })
    and every former in formers { is_listed(former, changes, corrections) }
}

spec fn is_listed(former: Number, changes: [Change], corrections: Corrections) -> Bool {
  if corrections.successor(former) is some(new) and new != former {
    any change in changes { change.former == former }
  }
}

pub fn Catalog.renumber(self, corrections: Corrections, allows_unknown: Bool) -> Renumbering {
  claim if succeeds {
    every number, evidence in @on_disk {
      corrections.successor(number) is not none
        or (evidence is :only_folders and is_accounted_for(number, corrections))
    }
  }

  claim if succeeds {
    every number in @recorded { is_accounted_for(number, corrections) }
  }

  // The changes, from which the table is written, are true and have each number whose files move.
  claim if succeeds {
    are_changes_of(result.changes, @numbers_on_disk(), corrections)
  }

  known = @numbers_on_disk().union(@recorded)
  var with_parents = copy known
  for number in known { with_parents.extend(number.ancestors()) }

  var reasons = misspellings(known, corrections)
  for former, _ in corrections.new_by_former {
    invariant every kept in known { with_parents.has(kept) }

    if not allows_unknown and not with_parents.has(former) {
      reasons.push("no file carries {former}; if the number is right, pass --without-files")
    }

    with_parents.add(former)
  }

  // Those with nothing on disk come first, in the reasons and in the saved job.
  crowded_out = without_room(known, corrections).sorted_by(number => @on_disk.has(number))
  var dissolved = List<Number>()
  for at, number in crowded_out {
    invariant if reasons.is_empty() {
      every done in crowded_out[..at] { @gives_way(done, corrections, with_parents) }
    }

    if @gives_way(number, corrections, with_parents) {
      dissolved.push(number)
    } else {
      reasons.push(why_no_room(number, corrections))
    }
  }

  refuse_if_any(reasons)
  Renumbering { changes: changes_of(with_parents, corrections), dissolved }
}

fn without_room(known: Set<Number>, corrections: Corrections) -> List<Number> {
  claim every number in known {
    corrections.successor(number) is not none or result.has(number)
  }

  var found = List<Number>()
  for number in known {
    if corrections.successor(number) is none { found.push(number) }
  }

  found
}

// Whether this set may end, so that one of its own parts can have its number.
fn Catalog.gives_way(self, set: Number, corrections: Corrections, objects: Set<Number>) -> Bool {
  heir = corrections.origin(corrections.destination(set))
  heir.is_strictly_within(set) and match @on_disk.get(set) {
    none => true
    // Folders stay with the number, so they need a part that really gets it.
    some(:only_folders) => objects.has(heir)
    some(:files) => false
  }
}

fn changes_of(formers: Set<Number>, corrections: Corrections) -> List<Change> {
  claim are_changes_of(result, formers, corrections)

  var changes = List<Change>()
  for former in formers {
    invariant every change in changes { corrections.successor(change.former) == change.new }
    invariant every done in formers { _rest.has(done) or is_listed(done, changes, corrections) }

    // A parent that was only inferred has no successor if its parts have made way for another.
    new = corrections.successor(former) else continue
    if new != former or corrections.new_by_former.has(former) {
      changes.push(Change { former, new })
    }
  }

  changes.sort_by(change => change.former.sort_key())
  changes
}

fn why_no_room(number: Number, corrections: Corrections) -> Text {
  destination = corrections.destination(number)
  if not destination.can_be_written() {
    return "{number} needs its own correction, since its parent becomes a lettered part"
  }

  taken = (destination.ancestors() + [destination]).last_where(
    place => corrections.former_by_new.has(place)
  ) else panic("only a correction can take a number's place")
  fate = if destination == number { "is still in use" } else { "would become {destination}" }
  "{number} {fate}, but the corrections give {taken} to {corrections.former_by_new[taken]}"
}

// A number that differs from a correction's only by zeros or capitals is probably the same object.
// Going on would leave its files behind, or put two objects at what reads as one number.
fn misspellings(known: Set<Number>, corrections: Corrections) -> List<Text> {
  formers = Map.of(corrections.new_by_former.keys(), former => (former.loosely(), former))
  news = Map.of(corrections.former_by_new.keys(), new => (new.loosely(), new))

  var pairs = Set<(Number, Number)>()
  for new, _ in corrections.former_by_new {
    if news[new.loosely()] != new { pairs.add((new, news[new.loosely()])) }
  }

  for number in known {
    if lookalike(number, corrections.new_by_former, formers) is some(pair) { pairs.add(pair) }
    destination = corrections.destination(number)
    if lookalike(destination, corrections.former_by_new, news) is some(pair) { pairs.add(pair) }
  }

  pairs.keys().map(((a, b)) => "{a} and {b} differ only in spelling")
}

// Returns both spellings, if the nearest correction to `number` is spelled differently from it.
fn lookalike(
  number: Number,
  exact: Map<Number, Number>,
  by_loose_spelling: Map<Number, Number>,
) -> (Number, Number)? {
  for count in reverse numbers.min_steps..=number.steps.size {
    place = number.first_steps(count)
    if exact.has(place) { return none }
    if by_loose_spelling.get(place.loosely()) is some(other) { return (place, other) }
  }

  none
}
