import system { FakeDisk, FakeStdout }
import unix { FakeProcess, FileControl, FileInfo, Process }

test "the demo finds the same gaps and defects in the file as in the measurements" {
  var stdout = FakeStdout.new()
  with Console = edit stdout,
      Fs, Disk, FileInfo, FileControl = FakeDisk.new(),
      Process = FakeProcess.new() {
    expect main() == 0
  }

  // Only the peaks may differ.
  printed = stdout.out.utf8_lossy()
  lines = printed.lines().map(text => text.cut_text(", with a peak").0)
  expect lines[2..6] == [
    "  12045 m to 12045 m: twist over 12 is below(-6000) at 1 place",
    "  12045 m to 12045 m: left dip over 40 is above(5000) at 1 place",
    "  12047.75 m to 12048.25 m: twist over 12 is above(6000) at 3 places",
    "  12075 m to 12150 m: not measured",
  ]
  expect lines[6] == "As measured:" and lines[2..6] == lines[7..]
  expect printed.contains("at 1 place, with a peak of 10509/2 at 12045 m")
}

test "a caller who copies the demo's reading function can catch every failure" {
  with Fs, Disk, FileInfo, FileControl = FakeDisk.new(), Process = FakeProcess.new() {
    io.save("run.trk", "TRK2")
    file = io.open("run.trk")
    var message = ""
    trackgeo.read_report_between(
      criteria,
      99,
      0,
      0,
      (offset, size) => read_at(file, offset, size),
      _ => {},
    ) catch e {
      message = "{e}"
    }

    expect message == "{FileShrank {}}"
  }
}
