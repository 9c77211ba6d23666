// Which files --out may write to. A log can be in any format, and so can't always be recognized.
// The rule is therefore to replace only what's known not to be one.
import ./ball_log

type Contents = log | empty | picture | unknown

fn contents_of(bytes: [u8]) -> Contents {
  // A log is looked for first, since its first column's name may begin as a picture does.
  if ball_log.has_header(bytes.utf8_lossy()) { return :log }
  if bytes.is_empty() { return :empty }
  if bytes.starts_with("<svg") { :picture } else { :unknown }
}

// Returns why the picture can't go to a file that holds these bytes. A stream that the shell has
// sent to the file replaces nothing, so it may follow unknown contents, but it would spoil a log.
pub fn refusal<E>(bytes: [u8], is_stream: fn() -> Bool fails E) -> Text? {
  match contents_of(bytes) {
    :log => "--out is a log"
    :empty | :picture => none
    :unknown if is_stream() => none
    :unknown => "--out isn't empty and doesn't begin with <svg, so it's left alone"
  }
}

// A stream that the shell has sent to a file looks like that file, so it's known by its name.
pub fn is_stream_name(name: [u8]) -> Bool {
  if name == "/dev/stdin" or name == "/dev/stdout" or name == "/dev/stderr" { return true }
  (folder, number) = name.cut_last('/')
  (folder == "/dev/fd" or folder == "/proc/self/fd") and number?.parse_digits(10) is not none
}
