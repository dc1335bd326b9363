const clean = exec.RunResult { status: :exited(0), complete: true }

test "a check's word is its verdict" {
  verdict = each(Verdict.all)
  expect interpret(:checking, clean, "{verdict.name}\r\n") == :done(:checked(verdict))
  expect interpret(:verifying("7"), clean, verdict.name) == :done(:tuned("7", verdict))
}

test "any other word is a failure" {
  expect interpret(:checking, clean, "ok\n")
    == :done(:failed("the check printed ok, and not pass, off or nonsense"))
}

test "a tuning's line is the value to verify" {
  value = each("pass", "5.1 GHz", `{"amplitude": 0.3}`, "x".repeat(4096))
  expect interpret(:tuning, clean, "{value}\n") == :verify(value)
}

test "no line, two lines, a long line and a line that isn't text are all failures" {
  output = each("", " \n", "fitting\n5.1\n", "x".repeat(4097), "5" + " ".repeat(5000), "5\0")
  expect interpret(:tuning, clean, output) is :done(:failed(_))
  expect interpret(:tuning, clean, [0xff]) is :done(:failed(_))
}

test "what an interrupted command printed is ignored" {
  killed = exec.RunResult { status: :killed(9) }
  expect interpret(:tuning, killed, "5.1\n") == :done(:failed("the tuning was killed by signal 9"))
  crashed = exec.RunResult { status: :exited(1), complete: true }
  expect interpret(:checking, crashed, "off\n") == :done(:failed("the check exited with code 1"))
}
