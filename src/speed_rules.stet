// The terms in which speed.stet's claims are written. Only proofs use these, and they share no code
// with the speed checks, so that one slip can't change both.
import ./job { Job }
import ./sweep { Fix, distance, is_gap, is_in_order }

// Whether two reports are further apart than this speed covers, by over `slack` millimeters.
pub spec fn outruns(from: Fix, to: Fix, meters_an_hour: Int, slack: Int) -> Bool {
  (distance(from, to) - slack) * 3600 > meters_an_hour * (to.time - from.time).ms()
}

pub spec fn keeps_to(fixes: [Fix], since: Size, meters_an_hour: Int, slack: Int) -> Bool {
  every to in since..fixes.size {
    every from in since..to + 1 { not outruns(fixes[from], fixes[to], meters_an_hour, slack) }
  }
}

// Whether the last report is as far from each of these as this speed covers, to within 20 cm.
pub spec fn keeps_up(fixes: [Fix], since: Size, meters_an_hour: Int) -> Bool {
  every from in since..fixes.size {
    outruns(fixes[from], fixes[fixes.size - 1], meters_an_hour, -201)
  }
}

// Whether two reports are over the limit, by more than scatter on a slow machine could explain.
// This checks `Stretch.is_dash`.
pub spec fn shows_dash(from: Fix, to: Fix, limit: Int) -> Bool {
  outruns(from, to, limit, 0) and outruns(from, to, limit - 1000, 201)
}

// Whether a machine at 1 km/h over the limit could be logged as these two reports.
// This checks `Stretch.may_be_well_over`.
pub spec fn could_be_well_over(from: Fix, to: Fix, limit: Int) -> Bool {
  (distance(from, to) + 201) * 3600 >= (limit + 1000) * (to.time - from.time).ms()
}

pub spec fn has_no_gap(fixes: [Fix], from: Size, to: Size, job: Job) -> Bool {
  to < fixes.size
    and every index in from + 1..to + 1 { not is_gap(fixes[index - 1], fixes[index], :roller, job) }
}

// Whether two reports are just a second apart, in a log that's in order and has had no gap since.
pub spec fn is_second(fixes: [Fix], from: Size, to: Size, job: Job) -> Bool {
  from < to < fixes.size
    and fixes[to].time - fixes[from].time == 1s
    and is_in_order(fixes)
    and has_no_gap(fixes, from, fixes.size - 1, job)
}

// Whether the second up to `wait` gained 20 cm or less toward the last report, and a dash followed.
// This checks `dashes_after_wait`.
pub spec fn shows_dash_after_wait(fixes: [Fix], wait: Size, job: Job) -> Bool {
  last = fixes.size - 1
  (any from in 0..wait {
    is_second(fixes, from, wait, job)
      and distance(fixes[from], fixes[last]) - distance(fixes[wait], fixes[last]) <= 200
  })
    and any dash in wait..last {
      shows_dash(fixes[dash], fixes[last], job.max_speed_kmh.units)
    }
}

// Whether the second up to `index` was over the limit, and the machine turned in the next step and
// has come a meter back, at what could still be 1 km/h over the limit.
// This checks `dashes_through_turn`.
pub spec fn shows_dash_through_turn(fixes: [Fix], index: Size, job: Job) -> Bool {
  require index + 1 < fixes.size

  (before, after, last) = (fixes[index], fixes[index + 1], fixes[fixes.size - 1])
  turn = if distance(before, last) > distance(after, last) { before } else { after }
  limit = job.max_speed_kmh.units
  distance(turn, last) >= 1000 and could_be_well_over(after, last, limit) and any from in 0..index {
    is_second(fixes, from, index, job)
      and outruns(fixes[from], before, limit, 0)
      and distance(fixes[from], turn) + distance(turn, last) > distance(fixes[from], last) + 402
  }
}
