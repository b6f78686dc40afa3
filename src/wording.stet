// How distances, times and counts are written for the crew.
import ./span { Span }

pub fn meters(millimeters: Int) -> Text { (F64(millimeters) / 1000.0).to_fixed(1) }

pub fn stretch(rows: Span) -> Text { "{rows.from}-{rows.to} m" }

pub fn side(offset: Int) -> Text {
  distance = meters(offset.abs())
  if distance == "0.0" { return "on center" }
  "{distance} m {if offset < 0 { "left" } else { "right" }}"
}

pub fn period(time: Duration) -> Text {
  seconds = time.seconds()
  if time < 2m {
    "{seconds} s"
  } else if time < 2h {
    "{seconds / 60} min"
  } else {
    "{seconds / 3600} h"
  }
}

// One character for the counted passes of ground that has been rolled.
pub fn pass_symbol(counted: Size) -> Text {
  match counted {
    0 => "x"
    1..=9 => "{counted}"
    else => "+"
  }
}

expect [0, 9, 10].map(count => pass_symbol(count)) == ["x", "9", "+"]
expect side(-1260) == "1.3 m left" and side(2000) == "2.0 m right" and side(-40) == "on center"
expect period(119s) == "119 s" and period(179s) == "2 min" and period(26h) == "26 h"
