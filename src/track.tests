import ./testing/fixes { at, fix_at, small_job }

fn speeding(fixes: [Fix], settings: Job = small_job) -> List<Bool> {
  var track = Track.new(:roller, settings)
  _ = track.add(fixes)
  track.sweep_until(at(1h)).map(crossing => crossing.is_too_fast)
}

test "the speed limit itself is allowed" {
  settings = Job { ..small_job, max_speed_kmh: 3.6 }
  expect speeding([fix_at(0s, 0), fix_at(1s, 1000)], settings) == [false]
  expect speeding([fix_at(0s, 0), fix_at(1s, 1001)], settings) == [true]
}

test "sideways movement adds to the speed" {
  expect speeding([fix_at(0s, 0), fix_at(1s, 1000, offset: 1000)]) == [true]
}

test "a wait doesn't excuse the dash that follows it" {
  expect speeding([fix_at(0s, 0), fix_at(3s, 100), fix_at(3999ms, 2000)]) == [true, true]
}

test "noise in ten reports a second isn't speeding" {
  expect speeding(List.filled_by(41, i => fix_at(100ms * i, 100 * i - i % 2 * 60)))
    == [false, false, false, false]
}

test "a stray position makes no slow crossing, out or back" {
  fixes = List.filled_by(30, i => fix_at(100ms * i, if i == 15 { 2500 } else { 500 }))
  expect speeding(fixes) == [true, true]
}

test "a report that's dated far ahead holds up no others" {
  var track = Track.new(:roller, small_job)
  expect not track.add([fix_at(0s, 0), fix_at(9000h, 0)])
  expect track.sweep_until(at(0s)).is_empty()
  expect not track.add([fix_at(1s, 1000)])
  expect track.sweep_until(at(1s)).size == 1 and track.waiting().size == 1
}

test "a late report closes a gap, and a repeated one changes nothing" {
  var track = Track.new(:roller, small_job)
  _ = track.add([fix_at(0s, 0), fix_at(4s, 4000)])
  expect track.sweep_until(at(5s)).is_empty() and track.gaps() == 1
  expect track.add([fix_at(2s, 2000)])
  expect track.sweep_until(at(5s)).size == 4 and track.gaps() == 0
  expect not track.add([fix_at(2s, 9000)])
  expect track.sweep_until(at(5s)).is_empty()
}

fn truck_gaps(fixes: [Fix]) -> Int {
  var track = Track.new(:truck, small_job)
  _ = track.add(fixes)
  _ = track.sweep_until(at(1h))
  track.gaps()
}

test "a truck's step that's both too long and too fast is one gap" {
  expect truck_gaps([fix_at(0s, 0), fix_at(1s, 16_000)]) == 1
}

test "with the spray off at either end, a step is a gap only if it's too long" {
  is_on_first = each(true, false)
  from = Fix { ..fix_at(0s, 0), is_working: is_on_first }
  expect truck_gaps([from, Fix { ..fix_at(1s, 15_000), is_working: not is_on_first }]) == 0
  expect truck_gaps([from, Fix { ..fix_at(1s, 15_001), is_working: not is_on_first }]) == 1
}
