import system { FakeDisk, FakeStdout }
import unix { FakeProcess, FileControl, FileInfo, Process }

test "the demo finds the same faults in the file as in the measurements" {
  var stdout = FakeStdout.new()
  with Console = edit stdout,
      Fs, Disk, FileInfo, FileControl = FakeDisk.new(),
      Process = FakeProcess.new() {
    expect main() == 0
  }

  lines = stdout.out.utf8_lossy().lines()
  expect lines[2] == "  twist over 12 is over a limit at [12045, 12047.75, 12048, 12048.25] m"
  expect lines[4] == "As measured:" and lines[2..4] == lines[5..]
}
