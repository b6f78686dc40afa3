// Lays out the compact screen, which gives the map all but two lines.
import extra/term_ui as ui
import extra/tui { Style }
import ./app { App }
import ./map_view
import ./notice { cover_bottom }
import ./status
import ./styles
import ./warnings { Drying, Warning, logs_to_check }

// This screen has no line for warnings, so they follow a line's text, with the one that matters
// most last.
data TopLine { text: Text, style: Style, warnings: List<Warning?> }

pub fn show(edit app: App, lines: Size) {
  drying = Drying(app)
  top = [
    TopLine {
      text: status.heading(app),
      style: styles.heading,
      warnings: [logs_to_check(app), drying.elsewhere],
    },
    TopLine { text: status.suggestion(app), style: styles.suggestion, warnings: [drying.here] },
  ]

  for line in top { line.show() }
  map_view.show(edit app)

  // If a notice took a line from the map, its lanes would be regrouped for as long as that showed.
  if app.notice is some(notice) { cover_bottom(notice, room: lines - top.size) }
}

// To make room, each warning in turn is made brief, then the text is cut, and then all but the last
// warning are left out.
fn TopLine.show(self) {
  warnings = @warnings.filter_map(candidate => candidate)
  if warnings.is_empty() { return ui.label(@text, style: @style) }

  ui.with_size(height: :fixed(1), (columns, _) => {
    var parts = warnings.map(found => copy found.full)
    for index, found in warnings {
      if "{@text} {parts.join(" ")}".char_count() > columns { parts[index] = found.brief }
    }

    if parts.join(" ").char_count() > columns { parts = copy parts.last_items(1) }
    words = parts.join(" ")
    if "… {words}".char_count() > columns { return ui.label(words, style: styles.warning) }
    ui.row(gap: 1, () => {
      ui.label(@text, style: @style, width: :fill)
      ui.label(words, style: styles.warning)
    })
  })
}
