import system { FakeDisk, FakeLog, FakeStdout }

with Fs, Disk, FileInfo, FileControl = FakeDisk.new()

test "the demo writes a report for each model and an overview, and nothing else" {
  var stdout = FakeStdout.new()
  code = with Console = edit stdout, Log = FakeLog.new() { main() }
  expect code == 0

  paths: List<Text> = [
    "reports/EM-200.txt",
    "reports/EM-300.txt",
    "reports/GPS week stamp.txt",
    "reports/Flow logger 7_B.txt",
  ]
  expect stdout.out.utf8_lossy() == paths.map(path => "wrote {path}\n").join("")
  expect Fs.files.keys().sorted() == (paths + ["reports/overview.txt"]).sorted()
}
