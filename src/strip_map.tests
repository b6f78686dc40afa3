// Reads the map and the overview back, cell by cell, and compares them with the patches.
import io
import random
import system { FakeDisk }
import ./app { App }
import ./job { Job }
import ./patch { Patch }
import ./testing/fixes { at, fix_at, small_job }
import ./testing/job_files {
  expect_report, roller_run, roller_text, save_usual_job, usual_settings,
}
import ./testing/plain_rating { most_urgent }
import ./testing/random_jobs { Work, one_of, random_ends, random_work }
import ./testing/screen { Keystroke, expect_on_opening, patchy_screen, screen_of }

with Fs, Disk, FileInfo, FileControl = FakeDisk.new()

test "the map shows passes, the gap, the fast run and the roller" {
  var screen = patchy_screen()
  expect screen.press("").contains("      ╷0 m      ╷10 m     ╷20 m     ╷30 m")
  expect screen.press("").contains(" 0.1L ##########11~~~~~111~~~~~~~~~~·····")
  expect screen.press("").contains(" 0.1R>xxxxxxxxR~~~~~~~~~~~~~~~~~~~~~·····")
  expect screen.press("").contains(" Road ~~~~~~~~~~~~~~~~~~~·····")
}

test "ten passes show as + until they reach the target" {
  (target, percent, symbol) = each((12, 0, "+"), (10, 25, "#"))
  save_usual_job(breaks: none, settings: Job { ..usual_settings, target_passes: target })
  io.save("roller", roller_text(List.filled_by(10, run => roller_run(51m + 45s * run)).flatten()))
  expect_on_opening("s", ["Layer 1 · {percent}% has {target} passes", " 0.3R {symbol.repeat(30)}~"])
  expect_report("layer-1-report-1.txt", [
    ": 2400 counted",
    "roller: read up to 1970-01-01T00:58:15Z, 9 gaps",
    "....++++++++....  0-30 m",
  ])
}

test "on a shorter screen, lanes share a line" {
  var screen = patchy_screen()
  screen.session.resize((80, 11))
  expect screen.press("").contains(" 0.0 >xxxxxxxxR~~~~~~~~~~~~~~~~~~~~~·····")
}

test "on a short screen, a roller near the edge is still drawn" {
  var screen = patchy_screen()
  screen.session.resize((80, 11))
  io.append_lines("roller", roller_text([fix_at(241s, 8500, 1200)]))
  expect screen.wait(1s).contains(" 0.0 >xxxxxxxxR~")
}

test "the gravel dries on the screen while the logs are silent" {
  var screen = patchy_screen()
  expect screen.wait(21m + 25500ms).contains(" 0.1L ##########11!!!!!111!!!!!~~~~~·····")
  expect screen.wait(5m).contains(" 0.1L>##########11-----111-----!!!!!·····")
  expect screen.press("").contains(" 0.1R xxxxxxxx-----------------!!!!!·····")
}

// Returns a run for each cell of each line.
fn cells_of(frame: Frame) -> List<List<Run>> {
  frame.runs().map(line => {
    var cells = line.flat_map(run => run.text.char_list()
      .map(char => Run { text: "{char}", style: run.style }))
    cells.grow_to(frame.columns, Run { text: " " })
    cells
  })
}

fn text_of(cells: [Run]) -> Text { cells.map(run => run.text).join("") }

// As README.md gives them.
table looks(condition: Condition) -> (Str, tui.Color) {
  :done      => ("#", :green)
  :unwatered => ("·", :usual)
  :damp      => ("~", :blue)
  :dried     => ("-", :red)
  :drying    => ("!", :yellow)
}

fn fill_of(run: Run) -> tui.Color {
  if run.style.reverse { run.style.color } else { run.style.background }
}

fn expect_cell(shown: Run, patches: [Patch], layer: Layer) {
  (symbol, fill) = looks(most_urgent(patches, layer))
  fewest = patches.map(patch => patch.counted).min() else panic("a cell has a patch")
  has_count = fewest < layer.job.target_passes and patches.all(patch => patch.passes.size > 0)
  expect shown.text == if has_count { "x123456789"[fewest..=fewest] } else { symbol }
  expect fill_of(shown) == fill
}

// Whether a machine was on these rows in the last 3 s, between these offsets or with its bar over
// their middle.
fn is_there(track: Track, width: Width, rows: Span, sides: (Int, Int), now: Moment) -> Bool {
  track.fixes.last_where(fix => 0s <= now - fix.time <= 3s) is some(fix)
    and rows.from * 1000 <= fix.place.station < rows.to * 1000
    and (sides.0 <= fix.place.offset <= sides.1
      or (sides.0 + sides.1 - 2 * fix.place.offset).abs() <= width.units)
}

// `lines` runs from the ruler to the line above the legend.
fn expect_map(lines: [List<Run>], window: Window, layer: Layer, strip: Area?) {
  lane_count = layer.rows[0].size
  lanes_per_line = lane_count.ceil_div(lines.size - 2)
  height = lane_count.ceil_div(lanes_per_line)
  for y in 0..height {
    (left, right) = (y * lanes_per_line, min((y + 1) * lanes_per_line, lane_count))
    (line, offset) = (lines[1 + y], 125 * (left + right - lane_count))
    sides = (250 * left - 125 * lane_count, 250 * right - 125 * lane_count)
    expect line[4].text == ["L", " ", "R"][offset.sign() + 1]
    expect text_of(line[..4]).trim() == (F64(offset.abs()) / 1000.0).to_fixed(1)
    expect (line[5].text == ">")
      == (strip?.lanes is some(lanes) and max(left, lanes.from) < min(right, lanes.to))

    for x in 0..window.rows.size().ceil_div(window.scale) {
      from = window.rows.from + x * window.scale
      rows = Span { from, to: min(from + window.scale, layer.rows.size) }
      if lines[0][6 + x].text == "╷" { expect text_of(lines[0][7 + x..]).starts_with("{from} m") }
      expect (lines[1 + height][6 + x].text == "^")
        == (strip?.rows is some(marked) and max(from, marked.from) < min(rows.to, marked.to))

      if is_there(layer.roller, layer.job.drum_width_m, rows, sides, layer.now) {
        expect line[6 + x].text == "R"
      } else if is_there(layer.truck, layer.job.spray_width_m, rows, sides, layer.now) {
        expect line[6 + x].text == "W"
      } else {
        expect_cell(
          line[6 + x],
          layer.rows[from..rows.to].flat_map(row => copy row[left..right]),
          layer,
        )
      }
    }
  }
}

fn expect_overview(line: [Run], layer: Layer) {
  meters = layer.rows.size
  cells = line[6..line.size - " {meters} m".size]
  expect text_of(line) == " Road {text_of(cells)} {meters} m"
  for x, shown in cells {
    // A cell has the row that it starts in, and each that ends within it.
    var patches = copy layer.rows[x * meters / cells.size]
    for index, row in layer.rows {
      if x * meters < (index + 1) * cells.size <= (x + 1) * meters { patches.extend(row) }
    }

    (symbol, fill) = looks(most_urgent(patches, layer))
    expect shown.text == symbol and fill_of(shown) == fill
  }
}

fn window_of(app: App, work: Work, columns: Size) -> Window {
  roller_row = (app.layer.roller.latest()?.place.station else 0) / 1000
  app.camera.window(work.meters, columns - 6, roller_row)
}

const keys = ["-", "-", "+", "f", "g", Keystroke.right.text, Keystroke.left.text]

test "each cell of the map and the overview shows its worst patch, at any size and zoom" (
  seed: u32,
) {
  run_as_written()
  var rng = random.new(seed)
  work = random_work(edit rng)
  (columns, lines) = (12 + rng.below(40), 11 + rng.below(12))
  var screen = screen_of(work, [], columns, lines)
  for _ in 0..5 {
    cells = cells_of(screen.frame_after(one_of(edit rng, keys)))
    app = screen.app
    window = window_of(app, work, columns)
    expect_map(cells[3..lines - 5], window, app.layer, app.section().next_strip?.area)
    expect_overview(cells[lines - 4], app.layer)
  }
}

fn expect_section_line(line: [Run], window: Window, breaks: [Int], selected: Span) {
  for x, shown in line[6..] {
    from = window.rows.from + x * window.scale
    expect ["╪", "│"].has(shown.text) == breaks.any(meter => from <= meter < from + window.scale)
    expect ["╪", "═"].has(shown.text)
      == (max(from, selected.from) < min(from + window.scale, selected.to))
  }
}

fn expect_overview_mark(line: [Run], meters: Size, selected: Span) {
  cells = line[6..line.size - " {meters} m".size]
  ends = List.filled_by(selected.size(), index => selected.from + index + 1)
  for x, shown in cells {
    is_marked = selected.has(x * meters / cells.size)
      or ends.any(end => x * meters < end * cells.size <= (x + 1) * meters)
    expect shown.text == if is_marked { "═" } else { " " }
  }
}

test "sections are marked without hiding a cell, at any size and zoom" (seed: u32) {
  run_as_written()
  var rng = random.new(seed)
  work = random_work(edit rng)
  ends = random_ends(edit rng, work.meters)
  breaks = ends[1..ends.size - 1]
  if breaks.is_empty() { return }

  (columns, lines) = (12 + rng.below(40), 14 + rng.below(12))
  var screen = screen_of(work, breaks, columns, lines)
  for _ in 0..6 {
    key = one_of(edit rng, ["[", "]", "]", "-", "+", "f", Keystroke.right.text])
    cells = cells_of(screen.frame_after(key))
    app = screen.app
    window = window_of(app, work, columns)
    selected = Span { from: ends[app.selected], to: ends[app.selected + 1] }
    if key is "[" | "]" { expect window.rows.has(selected.from) }

    ruler = if text_of(cells[3]).starts_with("Water") { 4 } else { 3 }
    expect_section_line(cells[ruler + 1], window, breaks, selected)
    expect_map(
      cells[ruler..=ruler] + cells[ruler + 2..lines - 6],
      window,
      app.layer,
      app.section().next_strip?.area,
    )
    expect_overview(cells[lines - 5], app.layer)
    expect_overview_mark(cells[lines - 4], work.meters, selected)
  }
}

test "the compact screen's map has every line but the first two, at any size and zoom" (seed: u32) {
  run_as_written()
  var rng = random.new(seed)
  work = random_work(edit rng)
  ends = random_ends(edit rng, work.meters)
  breaks = ends[1..ends.size - 1]
  (columns, lines) = (12 + rng.below(40), 6 + rng.below(12))
  var screen = screen_of(work, breaks, columns, lines)
  _ = screen.press("m")
  for _ in 0..5 {
    cells = cells_of(screen.frame_after(one_of(edit rng, ["", "[", "]"]) + one_of(edit rng, keys)))
    app = screen.app
    window = window_of(app, work, columns)
    if app.has_breaks() {
      expect_section_line(cells[3], window, breaks, app.section().rows)
    }

    top = if app.has_breaks() { 4 } else { 3 }
    expect_map(cells[2..3] + cells[top..], window, app.layer, app.section().next_strip?.area)
  }
}

type Lines = Int where 11 <= it <= 40

test "a machine that's on the map is drawn, on any road and screen" (
  road_width_m: Width,
  bar_width: Width,
  lines: Lines,
  across: u16,
) {
  run_as_written()
  settings = Job { ..small_job, road_width_m, drum_width_m: bar_width, spray_width_m: bar_width }
  half_width = settings.lane_count() * 125
  offset = Int(across) % (2 * half_width) - half_width
  (truck, roller) = ([fix_at(0s, 500, offset)], [fix_at(0s, 1500, offset)])
  work = Work { job: settings, meters: 2, truck, roller, now: at(0s) }
  var screen = screen_of(work, columns: 20, lines: lines)
  cells = cells_of(screen.frame_after(""))
  expect cells[4..lines - 5].any(line => text_of(line[6..8]) == "WR")
}
