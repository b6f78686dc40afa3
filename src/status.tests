// What the screen says of the layer, the next strip and each machine.
import io
import random
import system { FakeDisk }
import vectors { vec2 }
import ./testing/fixes { at, fix_at }
import ./testing/job_files { roller_text, truck_text }
import ./testing/plain_rating
import ./testing/random_jobs { random_work }
import ./testing/screen { patchy_screen, screen_of }

with Fs, Disk, FileInfo, FileControl = FakeDisk.new()

test "the next strip is named and marked, until there's nothing damp to roll" {
  var screen = patchy_screen()
  text = screen.press("")
  expect text.contains("Roll next: 0-30 m, 1.0 m right. It starts to dry out in 26 min.")
  expect text.contains("0.1L #") and text.contains("0.1R>x") and text.count("^") == 30
  expect screen.wait(26m + 10500ms)
    .contains("Drying soon: 80 m². Water again: 20 m² within 0-10 m.")
  expect screen.wait(1m).contains("Nothing to roll until the truck has watered.")
}

test "the lines above the map add up any layer's patches" (seed: u32) {
  run_as_written()
  var rng = random.new(seed)
  work = random_work(edit rng)
  var screen = screen_of(work)
  lines = screen.lines_after("")
  app = screen.app

  rows = app.layer.rows.map(row => row.map(patch => plain_rating.condition(patch, app.layer)))
  all = rows.flatten()
  done = all.count(condition => condition is :done)
  drying = all.count(condition => condition is :drying)
  dried = all.count(condition => condition is :dried)
  expect lines[0].starts_with("Layer 1 · {done * 100 / all.size}% has")
  expect lines[1].starts_with("Roll next") == (all.has(:damp) or drying > 0)
  expect lines[1].starts_with("This layer is done") == (done == all.size)

  var warnings = ""
  if drying > 0 { warnings.add("Drying soon: {F64(drying) / 4.0} m². ") }
  if rows.find_where(row => row.has(:dried)) is some(first)
      and rows.find_last_where(row => row.has(:dried)) is some(last) {
    warnings.add("Water again: {F64(dried) / 4.0} m² within {first}-{last + 1} m.")
  }

  expect lines[2].trim() == warnings.trim()
}

test "the screen says where each machine is, and follows its log" {
  var screen = patchy_screen()
  expect screen.press("").contains("4% has 2 passes")
  expect screen.press("").contains("R Roller  at 8.0 m, 1.0 m right · 3 gaps")
  expect screen.press("").contains("W Water   silent for 3 min · at 30.0 m, on center")
  io.append_lines("truck", "static\n" + truck_text([fix_at(241s, 50_000)]))
  expect screen.wait(1s).contains("W Water   at 50.0 m, on center · spraying · 1 gap · 1 bad line")
  io.append_lines("truck", truck_text([fix_at(242s, 50_000)]).replace(",1\n", ",0\n"))
  expect screen.wait(1s).contains("on center · spray off")
}

test "the screen gives the eased station of a roller inside a corner" {
  corner = [vec2(0.0, 0.0), vec2(0.0, 20.0), vec2(20.2, 20.0)]
  var screen = patchy_screen(corner)
  io.append_lines("roller", roller_text([fix_at(241s, 17_500, 2000)]))
  expect screen.wait(1s).contains("R Roller  at 18.7 m, 2.0 m right")
}

test "a log that's missing or ahead of the clock is pointed out, and the map is kept" {
  var screen = patchy_screen()
  io.remove("roller")
  io.append_lines("truck", truck_text([fix_at(65m, 0)]))
  text = screen.wait(1s)
  expect text.contains("can't read roller: no such file") and text.contains("4% has")
  expect text.contains("log is 60 min ahead of this clock")
}
