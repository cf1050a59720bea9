// The panel in which the editor arranges the letters.
import unicode
import extra/term_ui as ui
import extra/tui { Run, Style }
import ./app { App }
import ./findings_panel
import ./outline { Outline }
import ./spellings

const panel_width = 20

// The panel's borders, its scroll bar and a reading's margin take the other columns.
const reading_width = panel_width - 4

pub fn show(edit app: App) {
  ui.panel("Outline", width: :fixed(panel_width), height: :fill, () => {
    selected = ui.list("outline", app.outline.item_count(), app.selected, item => {
      ui.styled_text(item_runs(app, item), wraps: false)
    })

    app.select(selected)
    move_keys(edit app)
    if ui.is_pressed(:char('a'), help: "add") { app.open(:add_letters) }
    if ui.is_pressed(:char('v')) { app.ask_for_variants() }
    if ui.is_pressed(:char('=')) { app.open(:add_reading) }
    if ui.is_pressed(:char('d')) or ui.is_pressed(:delete) { app.remove() }
  })
}

// Shows the selected reading across the whole screen, if the panel cuts it off.
pub fn show_long_reading(app: App) {
  label = app.outline.reading_at(app.selected)?.label() else return
  if unicode.display_width(label) > reading_width { ui.text(label, style: Style { color: :cyan }) }
}

// Some terminals don't report Shift with an arrow, so K and J move a row too.
fn move_keys(edit app: App) {
  if ui.is_pressed(:char('K'), help: "up") or ui.is_pressed(:up, mods: :shift) { app.move(:up) }
  if ui.is_pressed(:char('J'), help: "down") or ui.is_pressed(:down, mods: :shift) {
    app.move(:down)
  }

  if ui.is_pressed(:right, help: "nest") { app.move(:nest) }
  if ui.is_pressed(:left) { app.move(:unnest) }
}

fn item_runs(app: App, item: Size) -> List<Run> {
  if app.outline.reading_at(item) is some(reading) { return [Run { text: " {reading.label()}" }] }
  [findings_panel.mark_run(app.marks[item])] + row_runs(app.outline, item)
}

fn row_runs(letters: Outline, at: Size) -> List<Run> {
  row = letters.rows[at]
  margin = if row.is_variant { "    └ " } else { "{letters.position_of(at)} ".pad_start(4) }
  [
    Run { text: margin, style: Style { dim: true } },
    Run { text: spellings.label(row.spelling), style: Style { bold: not row.is_variant } },
  ]
}
