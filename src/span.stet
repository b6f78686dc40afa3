// Parts of the road, counted in patches.
import ./job { Job }

// Rows or lanes, up to but not including `to`.
pub data Span { from: Size, to: Size } where from < to

pub fn Span.size(self) -> Size { @to - @from }
pub fn Span.has(self, index: Int) -> Bool { @from <= index < @to }
pub fn Span.overlaps(self, other: Span) -> Bool { @from < other.to and other.from < @to }

pub data Area { rows: Span, lanes: Span }

pub fn middle_offset(job: Job, lanes: Span) -> Int {
  (job.lane_offset(lanes.from) + job.lane_offset(lanes.to - 1)) / 2
}
