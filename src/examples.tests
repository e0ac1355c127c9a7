// Short ways for tests to write their values.
import ./numbers { Number }

pub fn number(text: Str) -> Number { Number.read(text) else panic("{text} isn't a number") }
