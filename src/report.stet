// What the user sees. File names come from other people, so control characters are never printed.
import io
import printf

pub fn print(line: Str) { Console.print(printf.replace_control_chars(line)) }

pub fn warn(line: Str) {
  io.print_error("renumber: {printf.replace_control_chars(line)}")
}
