// Tells the user what needs attention, on standard error.
import io
import printf

pub fn warn(message: Str) {
  io.print_error("refile: {printf.replace_control_chars(message)}")
}
