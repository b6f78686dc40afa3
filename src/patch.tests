fn minute(count: Int) -> Moment { Moment.epoch() + 1m * count }
fn watered_at(count: Int) -> Spell { Spell { from: minute(count), until: minute(count + 30) } }
fn slow_pass(time: Moment) -> Pass { Pass { time, is_too_fast: false } }

fn counted_after(pass: Pass) -> Int {
  var patch = Patch.new()
  patch.water(watered_at(10))
  patch.roll(pass)
  patch.counted
}

test "a pass counts from the watering up to the drying limit" {
  expect counted_after(slow_pass(minute(10) - 1ms)) == 0
  expect counted_after(slow_pass(minute(10))) == 1
  expect counted_after(slow_pass(minute(40))) == 1
  expect counted_after(slow_pass(minute(40) + 1ms)) == 0
}

test "a pass that's too fast doesn't count" {
  expect counted_after(Pass { time: minute(20), is_too_fast: true }) == 0
}

test "watering again keeps the passes so far, but not those made while it was dry" {
  var patch = Patch.new()
  expect patch.damp_until() is none
  patch.water(watered_at(0))
  patch.roll(slow_pass(minute(5)))
  patch.roll(slow_pass(minute(45)))
  patch.water(watered_at(60))
  patch.roll(slow_pass(minute(65)))
  expect patch.counted == 2 and patch.damp_until() == minute(90)
}

test "a watering that's reported late still makes a pass count" {
  var patch = Patch.new()
  patch.roll(slow_pass(minute(5)))
  expect patch.counted == 0
  patch.water(watered_at(0))
  expect patch.counted == 1
}
