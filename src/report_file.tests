// whole_program/checking_report_file.tests has the other tests of the check.
import system { FakeDisk }

// A file on a network share can be locked in this way.
test "a report file that's too busy to open is accepted"
    with Fs, Disk, FileInfo, FileControl = FakeDisk.new() {
  io.save("r.txt", "Last week\n")
  Disk.open.answer_next(:failed(:busy))
  check("r.txt")
  expect Disk.open called
}
