import system { FakeDisk }

with Fs, Disk, FileInfo, FileControl = FakeDisk.new()

fn northward() -> Road { Road.parse("latitude,longitude\n0,0\n0.001,0\n") }
fn line_at(second: Int) -> Text { "1970-01-01T00:00:{second.zero_pad(2)}Z,0.0001,0.00001\n" }

fn PositionLog.seconds(edit self) -> List<Int> {
  @poll("log", JobFolder.open("."), northward()).map(fix => fix.time.seconds())
}

test "a line gives a time, a place and whether the spray is on" {
  :report(fix) = parse_line("1970-01-01T01:00:05.5+01:00, 0.0001,0.00001,0\r", :truck, northward())
    else panic("it's a report")
  expect fix.time.ms() == 5500 and not fix.is_working
  expect fix.place == road.Place { station: 11_057, offset: 1113 }
  expect parse_line(line_at(0), :truck, northward()) is :unreadable
}

test "a bad line is counted, and those around it are read" {
  now = "1970-01-01T00:00:02Z"
  bad = each("{now},,", "{now},91,0", "{now},NaN,0", "{now},0,0,1", "noon,0,0", "\"{now},0,0")
  io.save("log", "\u{feff}time,latitude,longitude\r\n{line_at(1)}\n{bad}\n{line_at(3)}")
  var log = PositionLog.new(:roller)
  expect log.seconds() == [1, 3] and log.unreadable_lines == 1
}

test "each line is read once it's finished, wherever the writes were split" {
  whole = line_at(1) + line_at(2)
  split = each(0..=whole.size)
  var log = PositionLog.new(:roller)
  file = io.open_to_write("log")
  file.add(whole[..split])
  first = log.seconds()
  expect first.size == whole[..split].count("\n")
  file.add(whole[split..])
  expect first + log.seconds() == [1, 2]
  expect log.seconds().is_empty() and log.unreadable_lines == 0
}

test "a log that's missing is picked up when it appears" {
  var log = PositionLog.new(:roller)
  expect log.seconds().is_empty() and log.problem == "log: no such file or folder"
  io.save("log", line_at(1))
  expect log.seconds() == [1] and log.problem is none
}

test "a log that's replaced, rewritten or cut short is read from its start" {
  var log = PositionLog.new(:roller)
  io.save("log", line_at(1))
  expect log.seconds() == [1]
  io.save("log", line_at(2))
  expect log.seconds() == [2]

  file = io.open_to_write("log")
  file.write_at(0, line_at(3) + line_at(4))
  expect log.seconds() == [3, 4]
  file.resize(0)
  file.write_at(0, line_at(5))
  expect log.seconds() == [5]
}

test "no damage to a line causes a panic" (index: u8, byte: u8, machine: Machine) {
  var line = line_at(1).into_bytes()
  line[Int(index) % line.size] = byte
  _ = parse_line(line, machine, northward())
}
