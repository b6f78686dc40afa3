// Which stretch of the road the map shows.
import ./span { Span }

pub type Scale = Size where it >= 1

// The rows on the screen, and how many of them share a column.
pub data Window { rows: Span, scale: Scale }

pub type Camera {
  scale: Scale = 1,
  // The row to keep in the middle, or none to follow the roller.
  pub center: Int? = none,
}

pub fn Camera.new() -> Camera { Camera {} }

pub fn Camera.window(self, row_count: Size, columns: Size, roller_row: Int) -> Window {
  require row_count > 0 and columns > 0

  // The window fits the screen, and has the row that it's aimed at, or the nearer end of the road.
  claim result.rows.to <= row_count and result.rows.size() <= columns * @scale
  claim result.rows.has((@center else roller_row).clamp(0, row_count - 1))

  // A column starts at a multiple of the scale, so that cells don't flicker as the map moves.
  centered = (@center else roller_row) / @scale - columns / 2
  first = centered.clamp(0, max(row_count.ceil_div(@scale) - columns, 0))
  rows = Span { from: first * @scale, to: min((first + columns) * @scale, row_count) }
  Window { rows, scale: @scale }
}

// Moves by a quarter of the window. `direction` is 1 or -1.
pub fn Camera.scroll(edit self, window: Window, direction: Int) {
  length = window.rows.size()
  @center = window.rows.from + length / 2 + direction * max(length / 4, @scale)
}

pub fn Camera.zoom_in(edit self) { @scale = max(@scale / 2, 1) }

pub fn Camera.zoom_out(edit self, window: Window, row_count: Size) {
  if window.rows.size() < row_count { @scale *= 2 }
}
