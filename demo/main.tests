import system { FakeStdout }

test "the lost mail is sent again, and the hopeless one is set aside" {
  var stdout = FakeStdout.new()
  with Console = edit stdout { main() }

  printed = stdout.out.utf8_lossy()
  expect printed.starts_with("""
    lost: mail to unlucky
    sent on attempt 2: mail to unlucky
    sent 199 mails
    set aside: mail to nobody
    copied
    """)
  expect not printed.contains("copied 0 bytes")
}
