// A slow and obvious museum, written from SPEC.md. It calls none of the program's code.
import random

pub type Item = Int where 1 <= it <= 4

pub table Part | letter: Str {
  whole        | ""
  pot          | "a"
  lid          | "b"
}

pub data Label { item: Item, part: Part }

pub fn Label.text(self) -> Text { "85.{@item}{@part.letter}" }

pub data Row { former: Label, new: Label }

pub fn random_label(edit rng: random.Rng) -> Label {
  Label { item: 1 + rng.below(4), part: Part.all[rng.below(3)] }
}

// Each wish is two labels, and whether to swap them or only move the first. A row is left out if
// the sheet already has its former number or its new one.
pub fn sheet_of(wishes: [(Label, Label, Bool)]) -> List<Row> {
  var kept = List<Row>()
  for (a, b, is_swap) in wishes {
    both = [Row { former: a, new: b }, Row { former: b, new: a }]
    for row in both.first_items(if is_swap { 2 } else { 1 }) {
      if not kept.any(other => other.former == row.former or other.new == row.new) {
        kept.push(row)
      }
    }
  }

  kept
}

// The objects' labels after the corrections, in the same order, or none if they can't be made.
pub fn corrected(labels: [Label], rows: [Row]) -> List<Label>? {
  var after = List<Label>()
  for label in labels { after.push(try corrected_label(label, rows)) }
  after
}

fn corrected_label(label: Label, rows: [Row]) -> Label? {
  if rows.first_where(row => row.former == label) is some(own) { return own.new }

  parent = Label { ..label, part: :whole }
  if rows.first_where(row => row.former == parent) is some(parents) {
    followed = Label { ..label, item: parents.new.item }
    has_room = parents.new.part is :whole and not rows.any(row => row.new == followed)
    return if has_room { followed } else { none }
  }

  if rows.any(row => row.new == label or row.new == parent) { none } else { label }
}
