const header = "team,striker,non_striker,runs,extras,call,dismissed\n"

test contents_of {
  ""               => :empty
  "<svg xmlns='http://www.w3.org/2000/svg'/>\n" => :picture
  header           => :log
  "<svg>,{header}" => :log
  "team,runs\n"    => :unknown
  "a \"quote"      => :unknown
  "\n"             => :unknown
}

test "a stream may add to a file that can't be replaced, but not to a log" {
  expect refusal("<html>", () => false) is not none
  expect refusal("<html>", () => true) is none
  expect refusal(header, () => true) == "--out is a log"
}

expect is_stream_name(each("/dev/stdout", "/dev/stderr", "/dev/fd/1", "/proc/self/fd/12"))
expect not is_stream_name(each("stdout", "/dev/fd/", "/dev/fd/log", "fd/1"))
