// Follows a machine's position log while its logger is still writing it.
import csv
import io
import time
import ./job_folder { JobFolder, Moved }
import ./road { Latitude, Longitude, Position, Road }
import ./sweep { Fix, Machine }

table header(machine: Machine) -> Str {
  :truck  => "time,latitude,longitude,spray"
  :roller => "time,latitude,longitude"
}

type Line = report(Fix) | header_or_blank | unreadable

// Each line is parsed by itself, so that a stray quote can't swallow the lines after it.
fn parse_line(line: [u8], machine: Machine, center_line: Road) -> Line {
  text = line.utf8() else return :unreadable
  if text.is_blank() { return :header_or_blank }
  rows = csv.rows(text.trim(), ',') catch _ { return :unreadable }
  [row] = rows else return :unreadable
  cells = row.map(cell => cell.trim())
  if cells.join(",") == header(machine) { return :header_or_blank }
  :report(parse_fix(cells, machine, center_line) else return :unreadable)
}

fn parse_fix(cells: [Str], machine: Machine, center_line: Road) -> Fix? {
  [timestamp, latitude, longitude, ..] = cells else return none
  is_working = match (machine, cells[3..]) {
    (:roller, []) | (:truck, ["1"]) => true
    (:truck, ["0"]) => false
    else => return none
  }

  point = center_line.point(Position {
    latitude: try Latitude.of(try latitude.to_float()),
    longitude: try Longitude.of(try longitude.to_float()),
  })

  Fix { time: try time.parse(timestamp), point, place: center_line.place(point), is_working }
}

// How much of what was last read is compared with the file, to notice that it has been rewritten.
const tail_size = 256

pub type PositionLog {
  pub readonly machine: Machine,
  pub readonly unreadable_lines: Size = 0,
  // Why the file couldn't be read the last time, if it couldn't.
  pub readonly problem: Text? = none,
  stat: io.Stat? = none,
  bytes_read: Size = 0,
  tail: List<u8> = [],
}

pub fn PositionLog.new(machine: Machine) -> PositionLog { PositionLog { machine } }

// Returns the reports that were added since the last call. A file that was replaced or rewritten is
// read again from its start, so reports may repeat. One that can't be read sets `problem`.
pub fn PositionLog.poll(edit self, path: Path, folder: JobFolder, center_line: Road) -> List<Fix> {
  lines = @read_new_lines(path, folder) catch e {
    @problem = match e {
      io.Error(error) => "{error.unquoted()}"
      Moved(moved) => "{path.display()}: {moved}"
    }

    return []
  }

  @problem = none
  var fixes = List<Fix>()
  for line in lines.split('\n') {
    match parse_line(line, @machine, center_line) {
      :report(fix) => fixes.push(fix)
      :header_or_blank => {}
      :unreadable => @unreadable_lines += 1
    }
  }

  fixes
}

// An unfinished line is left for later, since half of a longitude is still a number.
fn PositionLog.read_new_lines(edit self, path: Path, folder: JobFolder) -> List<u8> {
  file = io.open(path)
  folder.check_log(path)  // If this came first, the folder could move before the file was opened.
  stat = file.stat()
  if stat.kind is not :file { fail file.error(:not_file) }

  is_continued = @stat is some(before)
    and before.is_same_file(stat)
    and file.read_exact(@bytes_read - @tail.size, @tail.size) == @tail
  if not is_continued { self = PositionLog { machine: @machine, stat } }
  if stat.size <= @bytes_read { return [] }

  var lines = file.read_exact(@bytes_read, stat.size - @bytes_read) else fail file.error(:changed)
  lines.truncate((lines.find_last('\n') else return []) + 1)
  @bytes_read += lines.size
  @tail = lines.last_items(tail_size)
  lines
}
