// A job's settings, as job.json gives them, and the patches that they divide the road into.
import format
import json { Json }

// In millimeters. A row of patches runs across the road, and a lane of them runs along it.
pub const patch_length = 1000
pub const patch_width = 250

// With three places, `units` counts millimeters, or for a speed, meters an hour.
pub type Measure = Decimal(3)

// The upper limits are far beyond any real job, and catch a number in the wrong unit.
pub type Width = Measure where 0.5 <= it <= 50, "must be 0.5 to 50 meters"
pub type Limit = Measure where 0 < it <= 1000, "must be over 0 and at most 1000"
pub type Minutes = Int where 1 <= it <= 10_000
pub type Target = Int where it >= 1

pub data Job {
  road_width_m: Width,
  drum_width_m: Width,
  spray_width_m: Width,
  target_passes: Target = 6,
  max_speed_kmh: Limit = 5,
  max_spray_kmh: Limit = 30,
  drying_minutes: Minutes = 30,
  warning_minutes: Minutes = 5,
  max_gap_seconds: Limit = 3,
  max_gap_m: Limit = 15,
}

Job is Json

// The breaks are kept out of Job, so that they can't affect how the map is painted.
pub data Settings { job: format.Flat<Job>, section_breaks_m: List<Int> = [] }
Settings is Json

// An unknown name is refused, or a misspelled limit would quietly take its default.
pub fn Settings.parse(text: [u8]) -> Settings { json.decode_strict<Settings>(text) }

pub fn Job.drying_time(self) -> Duration { 1m * @drying_minutes }
pub fn Job.warning_time(self) -> Duration { 1m * @warning_minutes }
pub fn Job.max_gap_time(self) -> Duration { 1ms * @max_gap_seconds.units }

// The lanes are centered on the road, and numbered from its left edge.
pub fn Job.lane_count(self) -> Size { (@road_width_m.units + patch_width / 2) / patch_width }

// Returns the offset of the middle of a lane.
pub fn Job.lane_offset(self, lane: Int) -> Int {
  (2 * lane + 1 - @lane_count()) * (patch_width / 2)
}
