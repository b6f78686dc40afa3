// Lays out the compact screen, which gives the map all but two lines.
import extra/term_ui as ui
import extra/tui { Style }
import ./app { App }
import ./map_view
import ./notice { cover_bottom }
import ./status
import ./styles
import ./warnings { Drying, Warning, logs_to_check }

pub fn show(edit app: App, lines: Size) {
  drying = Drying(app)
  label_with_warnings(status.heading(app), styles.heading, [logs_to_check(app), drying.elsewhere])
  label_with_warnings(status.suggestion(app), styles.suggestion, [drying.here])
  map_view.show(edit app)

  // If a notice took a line from the map, its lanes would be regrouped for as long as that showed.
  if app.notice is some(notice) { cover_bottom(notice, room: lines - 2) }
}

// The compact screen has no line for warnings, so they follow a line's text, with the one that
// matters most last. To make room, each in turn is made brief, then the text is cut, and then all
// but the last are left out.
fn label_with_warnings(text: Str, style: Style, candidates: [Warning?]) {
  warnings = candidates.filter_map(candidate => candidate)
  if warnings.is_empty() { return ui.label(text, style: style) }

  ui.with_size(height: :fixed(1), (columns, _) => {
    var parts = warnings.map(found => copy found.full)
    for index, found in warnings {
      if "{text} {parts.join(" ")}".char_count() > columns { parts[index] = found.brief }
    }

    if parts.join(" ").char_count() > columns { parts = copy parts.last_items(1) }
    words = parts.join(" ")
    if "… {words}".char_count() > columns { return ui.label(words, style: styles.warning) }
    ui.row(gap: 1, () => {
      ui.label(text, style: style, width: :fill)
      ui.label(words, style: styles.warning)
    })
  })
}
