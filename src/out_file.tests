import tasks
import server/scenarios {
  CommandResult, read_file, read_file_bytes, run_command, start_command, write_file,
}
import ./tool { log, printed, refused, with_tool }

const header = "team,striker,non_striker,runs,extras,call,dismissed\n"

test contents_of {
  ""               => :empty
  "<svg/>\n"       => :picture
  header           => :log
  "<svg>,{header}" => :log
  "team,runs\n"    => :unknown
  "a \"quote"      => :unknown
  "\n"             => :unknown
}

test "a stream may add to a file that can't be replaced, but not to a log" {
  expect refusal("<html>", () => false) is not none
  expect refusal("<html>", () => true) is none
  expect refusal(header, () => true) == "--out is a log"
}

expect is_stream_name(each("/dev/stdout", "/dev/stderr", "/dev/fd/1", "/proc/self/fd/12"))
expect not is_stream_name(each("stdout", "/dev/fd/", "/dev/fd/log", "fd/1"))

test "no log is saved over, whichever one is being drawn" with scenarios {
  kept = each(
    log,
    log + "\nFoxes,Gil,Fay,a mistake",
    "\u{feff}\r\nRuns, Team ,bowler,striker,non_striker,extras,call,dismissed\r\n",
    log.lines().map(line => "<svg>,{line}").join("\n"),
  )
  input = each(log, "{log.cut_text("Foxes").0}")
  command = each("kept -o kept", "log -o kept", "-o kept")
  with_tool(() => {
    write_file("kept", kept)
    expect run_command(command, input) == refused(2, "--out is a log")
    expect read_file("kept") == kept
  })
}

const not_a_picture = "--out isn't empty and doesn't begin with <svg, so it's left alone"

test "a log in another format isn't saved over" with scenarios {
  utf16: List<u8> = concat([[0xff, 0xfe], log.bytes.flat_map(byte => [byte, 0])])
  rewritten: List<Text> = [
    "team;striker;non_striker;runs;extras;call;dismissed\nOwls;Ann;Bea;4;0;;\n",
    log.replace(",", "\t"),
    log.replace("\n", "\r"),
    log.replace("\n", "\r\r\n"),
    "# The final\n{log}",
    log.replace("non_striker", "nonstriker"),
  ]
  kept = each(rewritten.map(text => copy text.bytes) + [utf16])
  with_tool(() => {
    write_file("old.csv", kept)
    expect run_command("log -o old.csv") == refused(2, not_a_picture)
    expect read_file_bytes("old.csv") == kept
  })
}

test "a file is replaced just if it's empty or begins with <svg" (rest: List<u8>) with scenarios {
  // Random bytes would seldom begin as a picture does, or come close.
  start = each("", "<svg", "<sv", "<SVG", " <svg", "\u{feff}<svg", "<?xml?><svg")
  before = concat([start, rest])
  with_tool(() => {
    write_file("out", before)
    ended = run_command("log --chart score -o out")
    if before.is_empty() or before.starts_with("<svg") {
      expect ended == CommandResult {}
      expect read_file("out") == run_command("log --chart score").stdout
    } else {
      expect ended == refused(2, not_a_picture)
      expect read_file_bytes("out") == before
    }
  })
}

test "a log that's written while the input comes in isn't saved over" with scenarios {
  with_tool(() => {
    tool = start_command("-o match.csv")
    _ = tasks.sleep(1s)
    tool.type_text(log)
    write_file("match.csv", log)
    tool.close_input()
    expect tool.wait_for_exit(1s) == 2
    expect tool.stderr() == "innings: --out is a log\n"
    expect read_file("match.csv") == log
  })
}

test "a log that's gone once the input has been read doesn't stop the save" with scenarios {
  with_tool(() => {
    tool = start_command("-o log")
    _ = tasks.sleep(1s)
    write_file("log", "")
    tool.type_text(log)
    tool.close_input()
    expect tool.wait_for_exit(1s) == 0
    expect read_file("log") == printed("", log)
  })
}

test "a bad --out is reported ahead of a bad log" with scenarios {
  command = each("x", "", "log --wickets 2")
  notes = "Owls won the toss.\n"
  with_tool(() => {
    write_file("notes.txt", notes)
    expect run_command("{command} -o log", input: [0xff]) == refused(2, "--out is a log")
    expect run_command("{command} -o notes.txt", input: [0xff]) == refused(2, not_a_picture)
    expect read_file("notes.txt") == notes
  })
}

test "a refused log leaves an existing picture alone" with scenarios {
  with_tool(() => {
    expect run_command("log -o match.svg").exit_code == 0
    picture = read_file("match.svg")
    expect run_command("log --wickets 2 -o match.svg").exit_code == 1
    expect read_file("match.svg") == picture
  })
}
