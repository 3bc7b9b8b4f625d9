import system { FakeDisk, FakeLog, FakeStdout }

with Fs, Disk, FileInfo, FileControl = FakeDisk.new()

test "the demo hears the tune's chords, skips the fumble, and saves its audio" {
  set_time_limit(120s)
  var stdout = FakeStdout.new()
  code = with Console = edit stdout, Log = FakeLog.new() { main() }
  expect code == 0
  chords =
    stdout.out.utf8_lossy().lines().filter_map(line => line.cut_text(" s  ").1.map(it => "{it}"))
  expect chords.join(" ") == "C G7 C C7 F C G7 C"
  expect Fs.files.get("saints.wav")?.size == 44 + 2 * 78 * beat
}
