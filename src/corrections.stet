// A set of corrections, and the number that it gives each object. All of the corrections in a set
// apply at once, so two of them make a swap and their order doesn't matter.
import ./numbers { Number }

pub data Change { former: Number, new: Number }

pub type Corrections {
  pub readonly new_by_former: Map<Number, Number> = Map(),
  pub readonly former_by_new: Map<Number, Number> = Map(),
}
  claim every former, new in @new_by_former { @former_by_new.get(new) == former }
  claim every new, former in @former_by_new { @new_by_former.get(former) == new }

pub type Clash = corrected_twice | given_twice

pub fn Corrections.new() -> Corrections { Corrections {} }

pub fn Corrections.add(edit self, change: Change) {
  claim if succeeds { @new_by_former.get(change.former) == change.new }

  if @new_by_former.has(change.former) { fail Clash.corrected_twice }
  if @former_by_new.has(change.new) { fail Clash.given_twice }
  @new_by_former[change.former] = change.new
  @former_by_new[change.new] = change.former
}

// They're saved as a plain list.
pub Corrections is StandIn {
  rejection = "must not repeat a former number or a new one"

  fn stand_in(self) -> List<Change> { @new_by_former.map((former, new) => Change { former, new }) }

  fn from_stand_in(take changes: List<Change>) -> Corrections? {
    var all = Corrections.new()
    for change in changes {
      all.add(change) catch _ { return none }
    }

    all
  }
}

// The rule as the registrar would put it: a number with a correction gets that, and any other
// keeps its place under wherever its parent goes.
spec fn carried(targets: Map<Number, Number>, number: Number, depth: Int) -> [Text] {
  if depth <= 0 or depth > number.steps.size { return [] }
  if targets.get(Number { steps: number.steps[..depth] }) is some(target) { return target.steps }
  carried(targets, number, depth - 1) + [number.steps[depth - 1]]
}

// Applies the correction for the number itself, or else the one for its nearest parent.
fn carry(targets: Map<Number, Number>, number: Number) -> Number {
  claim result.steps == carried(targets, number, number.steps.size)

  for count in reverse 1..number.steps.size + 1 {
    invariant carried(targets, number, number.steps.size)
      == carried(targets, number, count - 1) + number.steps[count - 1..]

    if targets.get(number.first_steps(count)) is some(target) {
      return Number { steps: target.steps + number.steps[count..] }
    }
  }

  number
}

// Where the corrections would send a number, whether or not there's room for it there.
pub fn Corrections.destination(self, former: Number) -> Number { carry(@new_by_former, former) }

// The former number that has the first claim on `new`.
pub fn Corrections.origin(self, new: Number) -> Number { carry(@former_by_new, new) }

// The number that the holder of `former` has afterward. It's none if the corrections leave no room
// for such an object, as for 9 when 3 becomes 9 and nothing moves 9 away.
pub fn Corrections.successor(self, former: Number) -> Number? {
  new = @destination(former)
  if new.can_be_written() and @origin(new) == former { new } else { none }
}

// The number that the holder of `new` had before. It's none if the corrections leave `new` vacant.
pub fn Corrections.predecessor(self, new: Number) -> Number? {
  former = @origin(new)
  if former.can_be_written() and @destination(former) == new { former } else { none }
}

pub proof fn a_correction_is_obeyed(corrections: Corrections, former: Number, new: Number) {
  require corrections.new_by_former.get(former) == new
  require former.steps.size > 0, new.steps.size > 0, new.can_be_written()

  claim corrections.successor(former) == new
}

// A part follows its parent, unless it has its own correction or one gives its place to another.
pub proof fn a_part_follows(corrections: Corrections, parent: Number, moved: Number, step: Text) {
  require corrections.successor(parent) == moved
  require not corrections.new_by_former.has(parent.child(step))
  require not corrections.former_by_new.has(moved.child(step))
  require moved.child(step).can_be_written()

  claim corrections.successor(parent.child(step)) == moved.child(step)
}

pub proof fn no_number_is_shared(corrections: Corrections, a: Number, b: Number) {
  require a != b, corrections.successor(a) is not none

  claim corrections.successor(a) != corrections.successor(b)
}
