// A slow model of the speed rules in NOTES.md, for logs on a straight road. It shares no code with
// the program.
import ../job { Job }
import ../sweep { Fix }

pub fn is_break(from: Fix, to: Fix, job: Job) -> Bool {
  ms(from, to) > job.max_gap_seconds.units or apart(from, to) > job.max_gap_m.units
}

// The truck's log also breaks where it sprays over 20 cm beyond what its top speed covers.
pub fn is_truck_break(from: Fix, to: Fix, job: Job) -> Bool {
  covered = (F64(job.max_spray_kmh.units * ms(from, to)) / 3600.0).round()
  is_break(from, to, job)
    or (from.is_working and to.is_working and F64(apart(from, to)) > covered + 200.0)
}

fn ms(from: Fix, to: Fix) -> Int { (to.time - from.time).ms() }

fn apart(from: Fix, to: Fix) -> Int {
  (along, across) = (to.place.station - from.place.station, to.place.offset - from.place.offset)
  F64(along * along + across * across).sqrt().round().to_int() else panic("it's finite")
}

// This is positive if the distance, with `extra` millimeters, is more than the speed covers.
fn excess(from: Fix, to: Fix, meters_an_hour: Int, extra: Int = 0) -> Int {
  (apart(from, to) + extra) * 3600 - meters_an_hour * ms(from, to)
}

fn is_dash(from: Fix, to: Fix, limit: Int) -> Bool {
  excess(from, to, limit) > 0 and excess(from, to, limit - 1000, -201) > 0
}

// Goes back by a second, and by at least one step if there is one.
fn second_before(run: [Fix], end: Int) -> Int {
  max(min(run[..end].count(fix => ms(fix, run[end]) > 1000), end - 1), 0)
}

// Judges the last step of a run that has no gap.
fn is_speeding(run: [Fix], limit: Int) -> Bool {
  end = run.size - 1
  (start, last) = (second_before(run, end), run[end])
  if is_dash(run[start], last, limit) { return true }
  is_in_doubt = excess(run[start], last, limit + 1000, 201) >= 0
  if is_in_doubt and excess(run[max(start - 1, 0)], last, limit) > 0 { return true }

  if end - start < 2 { return false }
  if apart(run[end - 1], last) >= 1000 and excess(run[end - 1], last, 2 * limit) > 0 { return true }

  for index in start..end {
    (earlier, here, next) = (run[second_before(run, index)], run[index], run[index + 1])
    has_halted = (apart(earlier, last) - apart(here, last)) * 1000 < 201 * ms(earlier, here)
    if has_halted and run[index..end].any(fix => is_dash(fix, last, limit)) { return true }

    turn = if apart(here, last) > apart(next, last) { here } else { next }
    has_turned = apart(earlier, turn) + apart(turn, last) > apart(earlier, last) + 402
    may_be_fast = excess(next, last, limit + 1000, 201) >= 0
    if has_turned and apart(turn, last) >= 1000 and may_be_fast and is_dash(earlier, here, limit) {
      return true
    }
  }

  false
}

// Says of each report whether the step up to it was too fast.
pub fn speeding(log: [Fix], job: Job) -> List<Bool> {
  var first = 0
  List.filled_by(log.size, index => {
    if index > 0 and is_break(log[index - 1], log[index], job) { first = index }
    is_speeding(log[first..=index], job.max_speed_kmh.units)
  })
}
