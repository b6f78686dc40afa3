// Scrolling and zooming the map.
import io
import system { FakeDisk }
import ./testing/fixes { at, fix_at }
import ./testing/job_files { roller_text, save_usual_job }
import ./testing/screen { Keystroke, Screen, patchy_screen }

with Fs, Disk, FileInfo, FileControl = FakeDisk.new()

test "the map follows the roller, unless it has been scrolled" {
  var screen = patchy_screen()
  expect not screen.press(Keystroke.right.text).contains("╷0 m")
  expect screen.press(Keystroke.left.text).contains("╷0 m")
  io.append_lines("roller", roller_text([fix_at(241s, 100_000)]))
  expect not screen.wait(1s).contains("╷100 m")
  expect screen.press("f").contains("╷100 m")
}

test "g goes to the next strip" {
  var screen = patchy_screen()
  expect not screen.press(Keystroke.right.text.repeat(3)).contains("^")
  expect screen.press("g").count("^") == 30
}

test "zooming out stops at the whole road, and doesn't paint over the gap" {
  var screen = patchy_screen()
  expect screen.press("-----").contains(" 0.1L #####1~~~1~~~~~·····")
  expect screen.press("+").contains(" 0.1L ##########11~")
}

test "= zooms in as + does, and stops at a meter to a column" {
  save_usual_job(breaks: none)
  var screen = Screen.new(columns: 36)
  closest = screen.lines_after("")
  expect closest[3].words().list() == ["╷20", "m", "╷30", "m", "╷40", "m"]

  whole = screen.lines_after("-")
  expect whole[3] == "      ╷0 m      ╷20 m     ╷40 m" and whole[4].char_count() == 36
  expect screen.lines_after(each("=", "+")) == closest
  expect screen.lines_after("=") == closest
}
