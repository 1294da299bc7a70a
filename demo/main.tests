import system { FakeDisk, FakeLog, FakeStdout }

with Fs, Disk, FileInfo, FileControl = FakeDisk.new()

test "the demo writes a report for each model and an overview, and nothing else" {
  var stdout = FakeStdout.new()
  code = with Console = edit stdout, Log = FakeLog.new() { main() }
  expect code == 0

  paths: List<Text> = [
    "reports/EM-200.txt",
    "reports/EM-300.txt",
    "reports/GPS week stamp.txt",
    "reports/Flow logger 7_B.txt",
  ]
  expect stdout.out.utf8_lossy() == paths.map(path => "wrote {path}\n").join("")
  expect Fs.files.keys().sorted() == (paths + ["reports/overview.txt"]).sorted()

  expect Fs.files["reports/overview.txt"].utf8_lossy() == """
    Fleet overview, 2027-01-01 to 2210-12-31

    Model            First change         Counter        Event     Wrong at start  Report
    EM-200           2038-01-19 03:14:08  31-bit         wrap      no              EM-200.txt
    EM-300           2038-01-19 03:14:08  signed 32-bit  overflow  no              EM-300.txt
    GPS week stamp   2038-11-21 00:00:00  10-bit         wrap      yes             GPS week stamp.txt
    Flow logger 7/B  2100-03-01 00:00:00  47-bit         leap day  no              Flow logger 7_B.txt

    """
}
