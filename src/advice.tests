import random
import ./job { Job, Measure }
import ./rating { Totals }
import ./span { middle_offset }
import ./testing/fixes { at, drive, small_job, whole_road }
import ./testing/plain_rating
import ./testing/random_jobs { random_stretch, random_work }

fn area(rows: (Size, Size), lanes: (Size, Size)) -> Area {
  Area { rows: Span { from: rows.0, to: rows.1 }, lanes: Span { from: lanes.0, to: lanes.1 } }
}

test "the strip that dries first comes before a larger one, until it has dried" {
  var layer = Layer.new(small_job, 40_000)
  expect next_strip(layer, whole_road(layer)) is none
  layer.update(drive(0s, 35, 30, offset: 2000) + drive(10m, 0, 20), [], at(11m))
  expect next_strip(layer, whole_road(layer))
    == Strip { area: area((30, 35), (8, 16)), dries_at: at(30m + 1s) }
  layer.update([], [], at(31m))
  expect next_strip(layer, whole_road(layer))
    == Strip { area: area((0, 20), (0, 8)), dries_at: at(40m + 1s) }
  layer.update([], [], at(41m))
  expect next_strip(layer, whole_road(layer)) is none
}

test "the strip keeps off what's done" {
  var layer = Layer.new(small_job, 10_000)
  layer.update(drive(0s, 0, 10), drive(1m, 0, 10, -2000) + drive(2m, 10, 0, -2000), at(3m))
  expect next_strip(layer, whole_road(layer))?.area == area((0, 10), (4, 12))
}

type Centimeters = Int where 50 <= it <= 800

test "a roller that does as it's told finishes the layer" (road: Centimeters, drum: Centimeters) {
  settings = Job {
    ..small_job,
    road_width_m: Measure.units(road * 10),
    drum_width_m: Measure.units(drum * 10),
    spray_width_m: 9,
  }

  var layer = Layer.new(settings, 5000), elapsed = 10s
  layer.update(drive(0s, 0, 5), [], at(elapsed))
  while next_strip(layer, whole_road(layer))?.area is some(strip) {
    run = drive(elapsed, strip.rows.from, strip.rows.to, middle_offset(settings, strip.lanes))
    elapsed += 10s
    layer.update([], run, at(elapsed))
  }

  expect Totals.new(layer, whole_road(layer)).percent_done() == 100
}

test "the strip fits under the drum, and runs for just as long as it has something to roll" (
  seed: u32,
) {
  var rng = random.new(seed)
  work = random_work(edit rng)
  var layer = Layer.new(work.job, work.meters * 1000)
  layer.update(work.truck, work.roller, work.now)
  section = random_stretch(edit rng, work.meters)
  strip = next_strip(layer, section)?.area else return
  expect strip.lanes.size() == min(work.job.drum_width_m.units / 250, layer.rows[0].size)
  for row in max(strip.rows.from - 1, 0)..min(strip.rows.to + 1, work.meters) {
    patches = layer.rows[row][strip.lanes.from..strip.lanes.to]
    expect strip.rows.has(row)
      == (section.has(row)
        and patches.any(patch => plain_rating.condition(patch, layer) is :damp | :drying))
  }
}

test "the strip runs back from the patch that dries first, even along a single damp lane" {
  var layer = Layer.new(small_job, 10_000)
  layer.update(drive(0s, 8, 2, offset: 3750), [], at(1m))
  expect next_strip(layer, whole_road(layer))?.area == area((2, 8), (8, 16))
}
