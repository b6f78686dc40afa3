// Words the lines about the layer, the next strip and the machines.
import ./app { App }
import ./log_health { lead, silence }
import ./position_log { PositionLog }
import ./span { middle_offset }
import ./track { Track }
import ./wording

pub fn section_prefix(app: App) -> Text {
  if not app.has_breaks() { return "" }
  "Section {app.selected + 1} ({wording.stretch(app.section().rows)}) · "
}

pub fn heading(app: App) -> Text {
  target = app.layer.job.target_passes.with_noun("pass", "passes")
  "{section_prefix(app)}Layer {app.layer_id().number} · {app.section().totals.percent_done()}% has {target}"
}

pub fn suggestion(app: App) -> Text {
  if app.section().next_strip is some(strip) {
    side = wording.side(middle_offset(app.layer.job, strip.area.lanes))
    time_left = wording.period(strip.dries_at - app.layer.now)
    "Roll next: {wording.stretch(strip.area.rows)}, {side}. It starts to dry out in {time_left}."
  } else if app.layer_id().start is some(start) and start > app.layer.now {
    "Check this computer's clock: the layer doesn't begin for {wording.period(start - app.layer.now)}."
  } else if app.section().totals.percent_done() == 100 {
    "This layer is done."
  } else {
    "Nothing to roll until the truck has watered."
  }
}

// Says where a machine is, and whatever is wrong with its log.
pub fn machine(log: PositionLog, track: Track, app: App) -> Text {
  if log.problem is some(problem) { return "can't read {problem}" }

  var parts = List<Text>()
  if lead(track, app.layer.now) is some(period) {
    parts.push("log is {wording.period(period)} ahead of this clock")
  }

  if silence(track, app.layer.now) is some(period) {
    parts.push("silent for {wording.period(period)}")
  }

  if track.latest() is some(fix) {
    parts.push("at {wording.meters(fix.place.station)} m, {wording.side(fix.place.offset)}")
    if silence(track, app.layer.now) is none and log.machine is :truck {
      parts.push(if fix.is_working { "spraying" } else { "spray off" })
    }
  } else {
    parts.push("no reports yet")
  }

  gaps = track.gaps(since: app.layer_id().start)
  if gaps > 0 { parts.push(gaps.with_noun("gap", "gaps")) }
  if log.unreadable_lines > 0 {
    parts.push(log.unreadable_lines.with_noun("bad line", "bad lines"))
  }

  parts.join(" · ")
}
