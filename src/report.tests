import random
import ./testing/fixes { at, drive, fix_at, small_job }
import ./testing/plain_rating
import ./testing/random_jobs { random_stretch, random_work }

test "a report gives the settings, the totals and every patch" {
  done = [-1000, -1000, 1000, 1000]
  var roller = drive(10m, 3, 8) + [fix_at(11m, 3000, 2000), fix_at(11m + 1s, 5000, 2000)]
  for run, offset in done { roller.extend(drive(1m * (run + 1), 1, 3, offset)) }
  var layer = Layer.new(small_job, 10_000)
  layer.update(drive(0s, 0, 6), roller, at(12m))

  expect compose(layer, Span { from: 0, to: 10 }, PositionLog.new(:truck), PositionLog.new(:roller))
    == """
      Coverage report for layer 1
        From the start of the logs to 1970-01-01T00:12:00Z

      Settings
        Road width: 4 m
        Drum width: 2 m
        Spray width: 4 m
        Target: 2 passes
        Speed limit: 5 km/h
        Spray speed limit: 30 km/h
        Drying limit: 30 min
        Gap: reports over 3 s or 15 m apart

      Coverage of 10 m: 20% done
        done: 8 m²
        not watered: 16 m²
        damp: 16 m²
        dried out: 0 m²
        drying: 0 m²
        Patch crossings: 88 counted, 8 too fast, 16 on dry gravel

      Logs
        roller: read up to 1970-01-01T00:11:01Z, 5 gaps, 0 bad lines
        truck: read up to 1970-01-01T00:00:06Z, 0 gaps, 0 bad lines

      Stretches with a patch that's short of passes
        0-1 m
        3-10 m

      Counted passes, for each 0.25 m from the left edge to the right
        (. is not rolled, x is rolled but not counted, and + is over 9)
        ................  0-1 m
        2222222222222222  1-3 m
        ....11111111xxxx  3-5 m
        ....11111111....  5-6 m
        ....xxxxxxxx....  6-8 m
        ................  8-10 m

      """
}

// Returns the lines under a heading.
fn section(text: Str, heading: Str) -> List<Text> {
  rest = text.cut_text("\n{heading}").1 else panic("the report has no {heading}")
  rest.cut_text("\n\n").0.lines()[1..].map(line => "{line.trim()}")
}

// Lists the rows of a stretch such as "3-5 m".
fn rows_in(stretch: Str) -> List<Int> {
  [some(from), some(to)] = stretch.trim_suffix(" m").split('-').map(end => end.to_int())
    else panic("{stretch} isn't a stretch")
  List.filled_by(to - from, index => from + index)
}

test "any section's report reads back as its patches" (seed: u32) {
  var rng = random.new(seed)
  work = random_work(edit rng)
  var layer = Layer.new(work.job, work.meters * 1000)
  layer.update(work.truck, work.roller, work.now)
  reported = random_stretch(edit rng, work.meters)
  text = compose(layer, reported, PositionLog.new(:truck), PositionLog.new(:roller))

  var mapped = List<Int>()
  for line in section(text, "Counted passes")[1..] {
    (picture, some(stretch)) = line.cut_text("  ") else panic("{line} has no stretch")
    for row in rows_in(stretch) {
      mapped.push(row)
      expect picture.bytes == layer.rows[row].map(patch => if patch.passes.is_empty() {
        u8('.')
      } else {
        "x123456789+"[min(patch.counted, 10)]
      })
    }
  }

  expect mapped == List.filled_by(reported.size(), index => reported.from + index)
  short = mapped.filter(row => layer.rows[row].any(patch => patch.counted < work.job.target_passes))
  stretches = section(text, "Stretches")
  expect if short.is_empty() {
    stretches == ["none"]
  } else {
    stretches.flat_map(line => rows_in(line)) == short
  }

  patches = layer.rows[reported.from..reported.to].flatten()
  conditions = patches.map(patch => plain_rating.condition(patch, layer))
  percent = conditions.count(condition => condition is :done) * 100 / patches.size
  totals = section(text, "Coverage of {reported.size()} m: {percent}% done")
  for condition in Condition.all {
    expect totals.has(
      "{condition.label}: {F64(conditions.count(other => other == condition)) / 4.0} m²"
    )
  }

  counted = patches.sum(patch => patch.counted)
  too_fast = patches.sum(patch => patch.passes.count(pass => pass.is_too_fast))
  dry = patches.sum(patch => patch.passes.count(pass => {
    not pass.is_too_fast
      and patch.spells.all(spell => pass.time < spell.from or spell.until < pass.time)
  }))

  expect totals.has("Patch crossings: {counted} counted, {too_fast} too fast, {dry} on dry gravel")
}
