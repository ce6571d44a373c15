import system { FakeLog, FakeStdout }

test "the demo finds the right forms of both verbs" {
  var stdout = FakeStdout.new()
  code = with Console = edit stdout, Log = FakeLog.new() { main() }
  expect code == 0

  printed = stdout.out.utf8_lossy()
  expect printed.contains(
    ":\n  fotografieren, fotografiert, fotografierte, fotografiert (like studieren)"
  )
  expect printed.ends_with("""
      Worth asking for: participle

    Given infinitive blinken and participle geblinkt:
      blinken, blinkt, blinkte, geblinkt (like machen)

    """)
}
