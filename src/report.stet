// What the user sees. File names come from other people, so control characters are never printed.
import io
import printf
import unix { Stderr }

pub fn print(line: Str) { Console.print(printf.replace_control_chars(line)) }

pub fn warn(line: Str) { io.print_error(message(line)) }

// For a warning that mustn't be lost, as it would be in a log on a full disk.
pub fn warn_or_fail(line: Str) {
  if Stderr.write("{message(line)}\n") is :failed(reason) {
    fail io.error("standard error", reason)
  }
}

fn message(line: Str) -> Text { "renumber: {printf.replace_control_chars(line)}" }
