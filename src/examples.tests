// Short ways for tests to write their values.
import system { FileTime, Stat }
import ./corrections { Change, Corrections }
import ./numbers { Number }

pub fn number(text: Str) -> Number { Number.read(text) else panic("{text} isn't a number") }

// Reads changes written as "1.1>1.2 1.2>1.1".
pub fn changes(text: Str) -> List<Change> {
  text.words().map(word => {
    (former, some(new)) = word.cut('>') else panic("{word} has no >")
    Change { former: number(former), new: number(new) }
  })
}

pub fn corrections_of(text: Str) -> Corrections {
  var all = Corrections.new()
  for change in changes(text) { all.add(change) }
  all
}

pub fn file_with(inode: Int) -> Stat {
  Stat { kind: :file, size: 1, modified: FileTime.from_seconds(0), device: 1, inode }
}
