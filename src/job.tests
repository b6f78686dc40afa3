fn parse_with(extra: Str) -> Job {
  Settings.parse(
    "\{\"road_width_m\": 6, \"drum_width_m\": 2.13, \"spray_width_m\": 3{extra}}"
  ).job.value
}

test "only the widths are required" {
  job = parse_with("")
  expect job.drum_width_m.units == 2130 and job.target_passes == 6
  expect job.drying_time() == 30m and job.max_gap_time() == 3s
  expect job.max_spray_kmh == 30 and parse_with(`, "max_spray_kmh": 1000`).max_spray_kmh == 1000
  expect parse_with(`, "max_gap_seconds": 1.5`).max_gap_time() == 1500ms
  expect Settings.parse(`{"road_width_m": 6}`) fails json.Error { .. }
}

test "a setting that's misspelled or out of range is refused" {
  extra = each(`, "max_speed": 4`, `, "max_speed_kmh": 0`, `, "target_passes": 0`)
  expect parse_with(extra) fails json.Error { .. }
}

test "a 6 m road has 24 lanes" {
  job = parse_with("")
  expect job.lane_count() == 24 and job.lane_offset(0) == -2875 and job.lane_offset(12) == 125
}

test "the lanes are centered, and the middle of each is on the road" (job: Job) {
  last = job.lane_offset(job.lane_count() - 1)
  expect job.lane_offset(0) == -last
  expect 2 * last <= job.road_width_m.units < 2 * (last + patch_width)
}
