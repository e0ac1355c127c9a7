// A slow and obvious museum, written from SPEC.md. It calls none of the program's code.

pub type Item = Int where 1 <= it <= 4

pub table Part | letter: Str {
  whole        | ""
  pot          | "a"
  lid          | "b"
}

pub data Label { item: Item, part: Part }

pub fn Label.text(self) -> Text { "85.{@item}{@part.letter}" }

pub data Row { former: Label, new: Label }

// Turns any rows into a sheet that names each former number once, and each new one once.
pub fn distinct(rows: [Row]) -> List<Row> {
  var kept = List<Row>()
  for row in rows {
    if not kept.any(other => other.former == row.former or other.new == row.new) { kept.push(row) }
  }

  kept
}

// The objects' labels after the corrections, in the same order, or none if they can't be made.
pub fn corrected(labels: [Label], rows: [Row]) -> List<Label>? {
  var after = List<Label>()
  for label in labels { after.push(try corrected_label(label, rows)) }
  after
}

fn corrected_label(label: Label, rows: [Row]) -> Label? {
  if rows.first_where(row => row.former == label) is some(own) { return own.new }

  parent = Label { ..label, part: :whole }
  if rows.first_where(row => row.former == parent) is some(parents) {
    followed = Label { ..label, item: parents.new.item }
    has_room = parents.new.part is :whole and not rows.any(row => row.new == followed)
    return if has_room { followed } else { none }
  }

  if rows.any(row => row.new == label or row.new == parent) { none } else { label }
}
