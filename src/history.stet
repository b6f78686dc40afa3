// The layers that have been begun, and which one each meter of the road is in. This goes by meters,
// and knows nothing of the breaks, so they can change between runs.

// The first layer has no start, and takes the logs from their beginning.
pub data LayerId { number: Int, start: Moment? }

pub fn has_begun(start: Moment?, time: Moment) -> Bool {
  if start is some(moment) { moment < time } else { true }
}

pub data SectionStart { from_m: Size, to_m: Size, time: Moment } where from_m < to_m

pub fn SectionStart.has(self, row: Int) -> Bool { @from_m <= row < @to_m }

// A job with no breaks begins a layer on the whole road, and one with breaks begins it in a
// section. Either way, the ground starts bare. They differ in these ways:
pub type LayerStart =
  // It covers every meter, even those that road.csv gains later. All of the reports up to then are
  // set aside, so each machine's position and speed start afresh.
  | whole_road(Moment)
  // It covers just these meters. The earlier reports are kept, since without them the other
  // sections would lose their passes, and a crossing's speed would be judged differently.
  | section(SectionStart)

// When each layer after the first began. As in layers.json, `starts` has those of the whole road.
pub data History { starts: List<Moment> = [], section_starts: List<SectionStart> = [] }

pub fn History.add(edit self, start: LayerStart) {
  claim match start {
    :whole_road(time) => @starts == old @starts + [time] and @section_starts == old @section_starts
    :section(section) =>
      @starts == old @starts and @section_starts == old @section_starts + [section]
  }

  match start {
    :whole_road(time) => @starts.push(time)
    :section(section) => @section_starts.push(section)
  }
}

pub fn History.all_starts(self) -> List<LayerStart> {
  @starts.map(time => LayerStart.whole_road(time))
    + @section_starts.map(section => LayerStart.section(section))
}

// Whether a report with this time is still in use, and hasn't been set aside.
pub fn History.keeps_report(self, time: Moment) -> Bool { has_begun(@starts.last(), time) }

// Whether a layer's number counts all that were begun on a row, and its start is the latest of
// them.
pub spec fn History.puts_in(self, row: Int, id: LayerId) -> Bool {
  id.number == 1 + @starts.size + @section_starts.count(start => start.has(row))
    and id.start == latest_start(@starts.last(), @section_starts, row)
}

spec fn latest_start(road_start: Moment?, starts: [SectionStart], row: Int) -> Moment? {
  claim result == road_start or starts.any(start => start.has(row) and result == start.time)
  claim if road_start is some(time) { result is some(latest) and time <= latest }
  claim every start in starts {
    if start.has(row) { result is some(latest) and start.time <= latest }
  }

  last = starts.last() else return road_start
  earlier = latest_start(road_start, starts[..starts.size - 1], row)
  if last.has(row) { max(earlier else last.time, last.time) } else { earlier }
}

pub fn History.layer_ids(self, row_count: Size) -> List<LayerId> {
  claim result.size == row_count and every row, id in result { @puts_in(row, id) }

  var ids = List.filled(row_count, LayerId { number: @starts.size + 1, start: @starts.last() })
  for start in @section_starts { add_layer(edit ids, start) }

  ids
}

pub fn add_layer(edit ids: List<LayerId>, start: SectionStart) {
  claim ids.size == old ids.size and every row, id in ids {
    before = (old ids)[row]
    if start.has(row) {
      id.number == before.number + 1 and id.start == max(before.start else start.time, start.time)
    } else {
      id == before
    }
  }

  // The road may have been shortened since, and the whole of it may have had a later layer.
  for row in start.from_m..min(start.to_m, ids.size) {
    ids[row].number += 1
    if has_begun(ids[row].start, start.time) { ids[row].start = start.time }
  }
}
