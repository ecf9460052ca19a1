// Where a comment begins and ends, above all in a file that has lone carriage returns.
import server/scenarios { run_command, write_file }
import ./batch_syntax { mistake_in, parse_batch }
import ./machine { printed, printed_by_new_store, refusal, with_tool }

const hidden_line = "a carriage return doesn't end a comment, so use a line feed"

test "a carriage return can't hide a step in a comment" with scenarios {
  (source, line) = each(
    ("batch mixed\njob j\n  set a = 1 # note\r  give up if a == 1\n", 3),
    ("batch mac # tonight\rjob j\r  set a = 1\r", 1),
  )
  with_tool(() => {
    write_file("jobs", source)
    expect run_command(each("plan jobs", "run db jobs")) == refusal("line {line}: {hidden_line}")
  })
}

test "other carriage returns are harmless" with scenarios {
  source = "batch crlf # tonight\r\njob kept\r\n  set a = 1 # note\r \t\r\n"
    + "  set t = \"no. #1\rtwo\"\r\njob quits\r\n  set b = 2 # note\r\n  give up if b == 2 # last\r"
  summary = """
    batch crlf finished: 1 job done, 1 gave up, 2 pieces committed
      job quits gave up at line 7
    """
  with_tool(() => {
    write_file("jobs", source)
    expect run_command("run db jobs") == printed_by_new_store(summary)
    expect run_command("show db") == printed("a = 1\nt = \"no. #1\rtwo\"")
  })
}

// Lines that have no comment. Some have marks in a text that could be taken for the start of one.
const uncommented: List<Text> = [
  "",
  "\r",
  "job k\r\nset a = 1",
  "set a =\r1",
  "set a = \"#\rx\"",
  "set a = \"\\\" #\rx\"",
  "set a = \"\\\\\"",
  "give up if \"\" == \"\{a}#\rx\"",
]

const comment_parts: List<Text> = ["\r", "\r", " ", "\t", "x", "#", "\"", "\\", "\u{c}", "é"]

test "a comment is refused just when an editor would show something on a line below it" (
  parts: List<u8>,
) {
  code = "batch b\njob j\nset z = 0\n" + uncommented[each(0..uncommented.size)]
  comment = "#" + parts.map(part => comment_parts[Int(part) % comment_parts.size]).join("")
  source = code + comment + each("", "\n", "\r\n")
  below = comment.split('\r').list()[1..].join("")
  if below.replace(" ", "").replace("\t", "").is_empty() {
    expect parse_batch(source) == parse_batch(code)
  } else {
    expect mistake_in(source) == "{code.count("\n") + 1}: {hidden_line}"
  }
}

test "a hidden line is reported ahead of any other mistake in its line" {
  (step, is_comment) = each(
    (`set = 1`, true),
    (`set a = "\q"`, true),
    (`set a = "{"`, true),
    (`set a = \"`, true),
    (`set a = "\"`, false),
    (`set a = \\"`, false),
  )
  mistake = mistake_in("batch b\njob j\n{step} # note\rset b = 1")
  expect mistake.starts_with(if is_comment { "3: {hidden_line}" } else { "3: column " })
}
