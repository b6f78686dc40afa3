import ./testing/fixes { at, drive, small_job }

// A 4 m road. The first 3 m are watered, and their left half has had 2, 2 and 1 passes.
fn layer_at(elapsed: Duration) -> Layer {
  var layer = Layer.new(small_job, 4000)
  roller = drive(1m, 0, 4, offset: -1000) + drive(2m, 2, 0, offset: -1000)
  layer.update(drive(0s, 0, 3), roller, at(elapsed))
  layer
}

fn corner(rows: Size, lanes: Size) -> Area {
  Area { rows: Span { from: 0, to: rows }, lanes: Span { from: 0, to: lanes } }
}

test "a patch that's short of passes is damp, then drying, then dried out" {
  short = layer_at(3m).rows[2][0]  // It was watered at 3 s.
  expect condition_of(short, small_job, at(25m + 2999ms)) is :damp
  expect condition_of(short, small_job, at(25m + 3s)) is :drying
  expect condition_of(short, small_job, at(30m + 3s)) is :drying
  expect condition_of(short, small_job, at(30m + 3001ms)) is :dried
}

test "an area reads as its worst patch" {
  layer = layer_at(3m)
  expect worst_in(layer, corner(2, 8)) == Reading { condition: :done, passes: 2, is_swept: true }
  expect worst_in(layer, corner(3, 8)) == Reading { condition: :damp, passes: 1, is_swept: true }
  expect worst_in(layer, corner(4, 8)) == Reading { condition: :damp, passes: 0, is_swept: true }
  expect worst_in(layer, corner(2, 9)) == Reading { condition: :damp, passes: 0, is_swept: false }
}

test "the totals cover the whole road, and what's done stays done when it dries" {
  totals = Totals.new(layer_at(1h), Span { from: 0, to: 4 })
  expect Condition.all.map(condition => totals.square_meters(condition))
    == [4.0, 4.0, 0.0, 8.0, 0.0]
  expect totals.percent_done() == 25 and totals.dried_rows == Span { from: 0, to: 3 }
  expect totals.worst_by_row == [:dried, :dried, :dried, :unwatered]
  expect Totals.new(layer_at(3m), Span { from: 0, to: 4 }).dried_rows is none
}

test "a stretch's totals are its own, with distances from the start of the road" {
  totals = Totals.new(layer_at(1h), Span { from: 1, to: 3 })
  expect Condition.all.map(condition => totals.square_meters(condition))
    == [2.0, 0.0, 0.0, 6.0, 0.0]
  expect totals.dried_rows == Span { from: 1, to: 3 } and totals.worst_by_row == [:dried, :dried]
}
