import system { FakeStdout }
import tasks

with Stdout, Console = FakeStdout.new(), Backlog = BacklogText {}

test "what's held back is sent once and in order, even if a frame is canceled" {
  run_as_written()
  screen = PatientScreen {}
  screen.write("a")
  screen.write("b")
  expect tasks.limit_waits(0s, () => screen.draw("late")) is :canceled
  expect Stdout.out == []
  expect screen.draw("c") is :done and screen.draw("d") is :done
  expect Stdout.out == "abcd".bytes
}
