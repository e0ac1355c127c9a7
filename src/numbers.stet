// Object numbers, such as 1985.12.3a: part a of object 3 in the twelfth accession of 1985.

// The steps lead from the year down to the object or its part, as in ["1985", "12", "3", "a"].
// They keep their spelling, so a museum that writes 1985.012 gets its zeros back.
pub data Number { steps: List<Text> }

// A year alone isn't a number, or "2019 report.pdf" would belong to an object.
pub const min_steps = 2

const digits = ascii_set_where(c => c is '0'..='9')
const letters = ascii_set_where(c => c is 'a'..='z' | 'A'..='Z')

pub Number is Shown, FromText {
  misfit = "must be an object number, such as 1985.12.3 or 1985.12.3a"

  fn text(self) -> Text {
    var text = ""
    for at, step in @steps {
      if at > 0 and not is_part(step) { text.push('.') }
      text.add(step)
    }

    text
  }

  fn read(text: Str) -> Number? {
    (number, rest) = try read_start(text)
    if rest.is_empty() { number } else { none }
  }
}

fn is_part(step: Str) -> Bool { step.bytes.all(byte => byte.is_letter()) }

// Returns the longest number that the text starts with, and the text after it.
pub fn read_start(text: Str) -> (Number, Str)? {
  claim if result is some((_, rest)) {
    text.get(0) != '.' and rest.size < text.size and not text[..text.size - rest.size].has('/')
  }

  year_start = text.skip(0, letters)
  var end = text.skip(year_start, digits)
  if end == year_start { return none }

  var steps: List<Text> = [text[..end]]
  while text.get(end) == '.' and text.get(end + 1) is some(next) and next.is_digit() {
    start = end + 1
    end = text.skip(start, digits)
    steps.push(text[start..end])
  }

  if steps.size < min_steps { return none }
  part_end = text.skip(end, letters)
  if part_end > end { steps.push(text[end..part_end]) }
  (Number { steps }, text[part_end..])
}

// The letters of a part, such as the b of a teapot's lid.
pub fn Number.part(self) -> Str? {
  last = try @steps.last()
  if is_part(last) { last } else { none }
}

// A lettered part can't have parts of its own, as there's no way to write their numbers.
pub fn Number.can_be_written(self) -> Bool {
  every at in 1..@steps.size { not is_part(@steps[at - 1]) }
}

pub fn Number.child(self, step: Str) -> Number { Number { steps: @steps + [step] } }

pub fn Number.first_steps(self, count: Size) -> Number {
  require count <= @steps.size

  Number { steps: @steps[..count] }
}

// The accession, the sets and the object that this is a part of, outermost first.
pub fn Number.ancestors(self) -> List<Number> {
  var ancestors = List<Number>()
  for count in min_steps..@steps.size { ancestors.push(@first_steps(count)) }
  ancestors
}

// Whether this is `whole` itself, or a part of it at any depth.
pub fn Number.is_within(self, whole: Number) -> Bool {
  whole.steps.size <= @steps.size and @steps[..whole.steps.size] == whole.steps
}

pub fn Number.is_strictly_within(self, whole: Number) -> Bool {
  self != whole and @is_within(whole)
}

// Drops leading zeros and capitals, so that two spellings of one number compare as equal.
pub fn Number.loosely(self) -> Number {
  Number { steps: @steps.map(step => without_leading_zeros(step).lower_ascii()) }
}

// They may come after a prefix, as in L01.
fn without_leading_zeros(step: Str) -> Text {
  digits_start = step.skip(0, letters)
  "{step[..digits_start]}{step[step.skip(digits_start, "0")..]}"
}

// Sorts as a catalog does, with 1985.9 before 1985.10.
pub fn Number.sort_key(self) -> List<(Int, Text)> { @steps.map(step => (step.size, step)) }
