import system { FakeDisk }

with Fs, Disk, FileInfo, FileControl = FakeDisk.new()

test "the demo ends by itself" {
  run_as_written()
  start = Clock.now()
  play("job")
  expect (Clock.now() - start - 12m).abs() < 5s
  expect io.read_text("job/roller.csv").lines().size > 1000
}

test "a real log is left alone" {
  Fs.files["job/roller.csv"] = "real\n".bytes
  expect play("job") fails io.Error { reason: :exists, .. }
  expect io.read_text("job/roller.csv") == "real\n"
}
