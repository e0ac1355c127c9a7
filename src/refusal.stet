// Why the program won't go ahead. It gives every reason at once, so they can be mended together.
pub data Refusal { reasons: List<Text> }

pub fn refuse_if_any(take reasons: List<Text>) {
  if not reasons.is_empty() { fail Refusal { reasons } }
}
