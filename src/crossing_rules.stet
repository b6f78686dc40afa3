// Says which crossings a whole log holds, one row at a time. Only proofs use this: Track is proved
// to find just these, and Layer to paint just these.
import ./job { Job }
import ./speed { ends_too_fast }
import ./sweep {
  Crossing, Entry, Fix, Machine, distance, is_inside, is_painted, near_edge, offset_at, time_at,
  way_in, way_out,
}

// The language's limit. A proof's lists have none, so one that's passed to code has to say it.
pub const longest_list = 1 << 48

// A log crosses a row each time that it goes from one side of it to the other with no break. The
// reports that fall inside the row make no difference to how often that is.
pub spec fn crossings_of(log: [Fix], row: Size, machine: Machine, job: Job) -> [Crossing] {
  require log.size <= longest_list

  if log.is_empty() { return [] }
  crossings_of(log[..log.size - 1], row, machine, job) + final_crossing(log, row, machine, job)
}

// The crossing that the log's last report completes, if there is one.
pub spec fn final_crossing(log: [Fix], row: Size, machine: Machine, job: Job) -> [Crossing] {
  require 0 < log.size <= longest_list

  end = log.size - 1
  start = last_outside(log[..end], row) else return []
  (entry, exit) = (near_edge(log[start], row), near_edge(log[end], row))
  if is_inside(log[end], row) or entry == exit or not is_unbroken(log, start, machine, job) {
    return []
  }

  [
    Crossing {
      row,
      time: time_at(log[end - 1], log[end], exit),
      first_report: log[start].time,
      entry_offset: offset_at(log[start], log[start + 1], entry),
      exit_offset: offset_at(log[end - 1], log[end], exit),
      travel: distance(log[start], log[end]),
      is_too_fast: has_sped(log, start, job),
    },
  ]
}

pub spec fn last_outside(log: [Fix], row: Size) -> Int? {
  log.find_last_where(fix => not is_inside(fix, row))
}

// Whether there has been no gap since a report, and no step with the spray off.
pub spec fn is_unbroken(log: [Fix], since: Size, machine: Machine, job: Job) -> Bool {
  every index in since + 1..log.size { is_painted(log[index - 1], log[index], machine, job) }
}

// Whether any step since a report was too fast.
pub spec fn has_sped(log: [Fix], since: Size, job: Job) -> Bool {
  require log.size <= longest_list

  log.size > since + 1 and (verdict(log, job) == true or has_sped(log[..log.size - 1], since, job))
}

// To a proof, this is none if the call panics, which lets a spec function use it on any log.
pub fn verdict(log: [Fix], job: Job) -> Bool? { ends_too_fast(log, job) }

// How a log came into the row that it ends inside, unless there has been a break since.
pub spec fn entry_of(log: [Fix], row: Size, machine: Machine, job: Job) -> Entry? {
  require 0 < log.size <= longest_list

  start = try last_outside(log[..log.size - 1], row)
  if not is_unbroken(log, start, machine, job) { return none }
  edge = near_edge(log[start], row)
  offset = offset_at(log[start], log[start + 1], edge)
  Entry { edge, offset, from: log[start], is_too_fast: has_sped(log, start, job) }
}

// Whether Sweep's account of the last step agrees with this account of the whole log.
pub spec fn agrees_with_step(
  log: [Fix],
  entry: Entry?,
  is_too_fast: Bool,
  row: Size,
  machine: Machine,
  job: Job,
) -> Bool {
  require 2 <= log.size <= longest_list

  (from, to) = (log[log.size - 2], log[log.size - 1])
  if is_painted(from, to, machine, job) {
    final_crossing(log, row, machine, job) == way_out(entry, from, to, is_too_fast, row)
      and identical(entry_of(log, row, machine, job), way_in(entry, from, to, is_too_fast, row))
  } else {
    final_crossing(log, row, machine, job).is_empty() and entry_of(log, row, machine, job) is none
  }
}

pub proof fn one_more_step(
  log: [Fix],
  entry: Entry?,
  is_too_fast: Bool,
  row: Size,
  machine: Machine,
  job: Job,
) {
  require 2 <= log.size <= longest_list
  require verdict(log, job) == is_too_fast
  require if is_inside(log[log.size - 2], row) {
    identical(entry, entry_of(log[..log.size - 1], row, machine, job))
  }

  claim agrees_with_step(log, entry, is_too_fast, row, machine, job)
}

pub proof fn crossings_began_by(log: [Fix], now: Moment, row: Size, machine: Machine, job: Job) {
  require log.size <= longest_list and log.all(fix => fix.time <= now)

  claim crossings_of(log, row, machine, job).all(crossing => crossing.first_report <= now)

  if log.size > 0 {
    crossings_began_by(log[..log.size - 1], now, row, machine, job)
  }
}
