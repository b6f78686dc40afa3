// The question that `n` asks, and what comes of each answer.
import io
import system { FakeDisk }
import ./testing/fixes { drive }
import ./testing/job_files {
  Breaks, roller_run, roller_text, save_settings, save_usual_job, truck_text,
}
import ./testing/screen { Screen, escape, patchy_screen, says_drying }

with Fs, Disk, FileInfo, FileControl = FakeDisk.new()

test "a new layer begins only after y, with no passes and no water" {
  var screen = patchy_screen()
  expect screen.press("n").contains("Begin layer 2?")
  expect not screen.press(each(escape, "n")).contains("Begin layer 2?")
  expect screen.press("y").contains("Layer 1 · 4%")
  expect screen.press("ny").contains("Layer 2 · 0%")
  expect io.read_text("job/records/layer-1-report-1.txt").contains("done: 20 m²")

  // The truck's run belongs to layer 1, and has only arrived late.
  io.append_lines("truck", truck_text(drive(3m, 0, 30)))
  io.append_lines("roller", roller_text(drive(5m, 0, 5)))
  expect screen.wait(2m).contains(" 0.1L xxxxx·······")
}

test "the layer carries on if its report or the new start can't be saved" {
  var screen = patchy_screen()
  if each(true, false) { Fs.free_bytes = 0 } else { io.make_folders("job/records/layers.json") }
  text = screen.press("ny")
  expect text.contains("No new layer") and text.contains("Layer 1 · 4%")
}

test "a layer can't begin before the one under it" {
  var screen = patchy_screen()
  _ = screen.press("ny")
  screen.now -= 3m
  text = screen.press("ny")
  expect text.contains("clock is behind") and text.contains("Layer 2")
  expect screen.wait(1m).contains("the layer doesn't begin for 2 min")
}

test "the question about a new layer doesn't hide what's drying" {
  save_usual_job(watered_ago: 27m)
  (breaks, words) = each(("[]", "Drying soon: 112 m²."), ("[20, 50]", "Section 1 is drying."))
  save_settings(breaks)
  var screen = Screen.new(lines: each(6..14))
  screen.expect_after("m]n", ["Begin layer 2?", words])
}

test "the question shows its keys below both warnings" {
  save_usual_job(watered_ago: 27m)
  var screen = Screen.new(lines: 10)
  screen.expect_after("mn", ["│ Section 1 is drying.", "│ Drying soon: 60 m².", "y begin"])
}

test "the question about a new layer doesn't hide that a section is drying" {
  save_usual_job(breaks: "[20, 50]", watered_ago: 27m)
  var screen = Screen.new()
  screen.session.resize((80, each(8..25)))
  screen.expect_after("]", ["Section 1 is drying."])
  screen.expect_after("n", ["Section 3 (50-60 m) · Begin layer 2?", "Section 1 is drying."])
}

test "the question about a new layer says that ground is drying, and its keys still work" {
  save_usual_job(watered_ago: 26m)
  io.save("roller", roller_text(roller_run(35m)))
  save_settings(each(Breaks.all).json)
  var screen = Screen.new()
  _ = screen.press(each("", "m"))
  for columns in [80, 60, 50, 40, 30] {
    for lines in [13, 10, 8, 6] {
      screen.session.resize((columns, lines))
      expect says_drying(screen.press("n")) and screen.app.is_confirming_layer
      expect says_drying(screen.press(escape)) and not screen.app.is_confirming_layer
    }
  }

  expect screen.app.layer_id().number == 1
  _ = screen.press("ny")
  expect screen.app.layer_id().number == 2
}
