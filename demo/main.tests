import system { FakeLog, FakeStdout }

const expected = """
  The supervisor gives one file, and refuses another
    process 0, /fonts/serif: queued, received, decided(opened(3, 700)), resumed
    process 0, /etc/keys: queued, received, decided(refused(13)), resumed
  The plug-in swaps its path after the supervisor has seen it
    its memory now says /etc/keys
    process 0, /tmp/scratch: queued, received, decided(continued), resumed
    the host opens /tmp/scratch
  It exits in mid-call, and a new process with its number waits for the answer
    process 0, /tmp/scratch: queued, received, exited
    the answer for /tmp/scratch is rejected: the request is no longer waiting for an answer
  A signal interrupts that call
    process 0, /etc/keys: queued, received, decided(interrupted), resumed
  The call is made again, and the supervisor dies
    process 0, /etc/keys: queued, decided(supervisor_lost), resumed
  The plug-in is moved to a new supervisor, and calls again
    process 0, /fonts/serif: queued, received, decided(opened(3, 700)), resumed
  """

test "the demo tells each request's story" {
  var stdout = FakeStdout.new()
  code = with Console = edit stdout, Log = FakeLog.new() { main() }
  expect code == 0
  expect stdout.out.utf8_lossy() == "{expected}\n"
}
