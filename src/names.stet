// File names that start with an object number, and what they become.
import system
import unicode
import ./corrections { Corrections }
import ./numbers { Number }

// `suffix` is all that follows the number. A name such as 1985.12.3a-c.jpg lists several `parts`.
// Its number is then their parent's, and the list stays in the suffix.
pub data FileName { number: Number, parts: List<Text>, suffix: Text }

pub table Obstacle | explanation: Str {
  separated        | "the corrections separate or reletter the parts that it lists"
  misread          | "its new name would read as another number"
  too_long         | "its new name would be too long"
}

const max_name_bytes = 255  // Linux's NAME_MAX

// These would otherwise read as one more step of the number.
const numeric_extensions: List<Text> = ["7z", "3ds", "3dm", "3fr", "3g2", "3gp", "3mf"]

// What may stand between two letters in a list of parts. A dash includes the letters between them.
const range_separators: List<Text> = ["-", "–"]

const part_separators: List<Text> = [
  ",", ", ", " ,", " , ", "&", "& ", " &", " & ", "+", "+ ", " +", " + ", " and ", " et ",
]

const separators: List<Text> = range_separators + part_separators

pub fn parse(name: Str) -> FileName? {
  claim if result is some(read) { name.get(0) != '.' and name.has('/') == read.suffix.has('/') }

  original = without_sidecar_endings(name)
  (before_dot, extension) = original.cut_last('.')
  is_numeric = extension is some(text) and numeric_extensions.has(text.lower_ascii())
  stem = if is_numeric { before_dot } else { original }
  (number, rest) = try numbers.read_start(stem)
  end = stem.size - rest.size

  if number.part() is some(part) {
    parent = number.first_steps(number.steps.size - 1)

    // The d of 85.1détail begins a word.
    if rest.bytes.decode_char(0) is some((next, _)) and is_letter_or_accent(next) {
      return FileName { number: parent, parts: [], suffix: name[end - part.size..] }
    }

    if part.size == 1 {
      parts = listed_parts(part[0], rest)
      if parts.size > 1 {
        return FileName { number: parent, parts, suffix: name[end - 1..] }
      }
    }
  }

  FileName { number, parts: [], suffix: name[end..] }
}

// A sidecar holds notes on another file, and is named by adding .xmp to that one's name.
fn without_sidecar_endings(name: Str) -> Str {
  claim name.starts_with(result)

  var rest = name
  while rest.last_bytes(4).equals_no_case_ascii(".xmp") { rest = rest[..rest.size - 4] }
  rest
}

// Reads a list such as a-c or a,b, given its first letter and the text after that.
fn listed_parts(first: u8, text: Str) -> List<Text> {
  var letters: List<u8> = [first], previous = first, rest = text.bytes
  while separators.first_where(separator => leads_to_part(separator, rest)) is some(separator) {
    letter = rest[separator.size]
    is_same_case = (letter is 'a'..='z') == (first is 'a'..='z')
    if not is_same_case or letter <= previous { break }

    if range_separators.has(separator) {
      for each_letter in previous + 1..=letter { letters.push(each_letter) }
    } else {
      letters.push(letter)
    }

    previous = letter
    rest = rest[separator.size + 1..]
  }

  letters.map(letter => "{Char(letter)}")
}

// Whether the text starts with this separator, and then a letter that doesn't begin a word.
fn leads_to_part(separator: Str, text: [u8]) -> Bool {
  rest = text.strip_prefix(separator) else return false
  starts_word = rest.decode_char(1) is some((next, _)) and continues_word(next)
  rest.first() is some(letter) and letter.is_letter() and not starts_word
}

fn continues_word(next: Char) -> Bool {
  is_letter_or_accent(next) or unicode.is_digit(next) or next is '\'' | '’'
}

// A Mac may spell é as an e and a combining accent, which is a mark.
fn is_letter_or_accent(char: Char) -> Bool {
  unicode.is_letter(char)
    or unicode.category(char) is :nonspacing_mark | :spacing_mark | :enclosing_mark
}

// The objects or parts that the file is about.
pub fn FileName.subjects(self) -> List<Number> {
  if @parts.is_empty() { [@number] } else { @parts.map(part => @number.child(part)) }
}

// The file's name after the corrections, which have to leave room for each of its subjects.
pub fn FileName.corrected(self, corrections: Corrections) -> Text {
  // The new name is the old one but for its number.
  claim if succeeds { parse(result) is some(read) and read.suffix == @suffix }
  claim if succeeds and @parts.is_empty() {
    parse(result) is some(read) and read.number == corrections.destination(@number)
  }

  // It lists the same letters, and each of them is where one of its own parts has gone.
  claim if succeeds {
    parse(result) is some(read) and read.parts == @parts and every part in @parts {
      any former in @subjects() { corrections.destination(former) == read.number.child(part) }
    }
  }

  number = if @parts.is_empty() {
    corrections.destination(@number)
  } else {
    @new_parent(corrections) else fail Obstacle.separated
  }

  name = "{number}{@suffix}"
  if system.raw_name_bytes(name).size > max_name_bytes { fail Obstacle.too_long }
  if parse(name) != (FileName { ..self, number }) { fail Obstacle.misread }
  name
}

// The object that will have all of the listed parts, under the same letters.
fn FileName.new_parent(self, corrections: Corrections) -> Number? {
  moved = @subjects().map(part => corrections.destination(part))
  first = try moved.first()
  parent = try first.ancestors().pop()
  if @parts.all(part => moved.has(parent.child(part))) { parent } else { none }
}
