// The panel in which the editor arranges the letters.
import extra/term_ui as ui
import extra/tui { Run, Style }
import ./app { App }
import ./findings_panel
import ./outline { Outline }
import ./spellings

pub fn show(edit app: App) {
  ui.panel("Outline", width: :fixed(20), height: :fill, () => {
    selected = ui.list("outline", app.outline.rows.size, app.selected, row => {
      ui.styled_text(
        [findings_panel.mark_run(app.marks[row])] + row_runs(app.outline, row),
        wraps: false,
      )
    })

    app.select(selected)
    move_keys(edit app)
    if ui.is_pressed(:char('a'), help: "add") { app.open(:add_letters) }
    if ui.is_pressed(:char('v')) { app.open(:add_variants) }
    if ui.is_pressed(:char('d')) or ui.is_pressed(:delete) { app.remove() }
  })
}

// Some terminals don't report Shift with an arrow, so K and J move a row too.
fn move_keys(edit app: App) {
  if ui.is_pressed(:char('K'), help: "up") or ui.is_pressed(:up, mods: :shift) { app.move(:up) }
  if ui.is_pressed(:char('J'), help: "down") or ui.is_pressed(:down, mods: :shift) {
    app.move(:down)
  }

  if ui.is_pressed(:right, help: "nest") { app.move(:nest) }
  if ui.is_pressed(:left) { app.move(:unnest) }
}

fn row_runs(letters: Outline, at: Size) -> List<Run> {
  row = letters.rows[at]
  margin = if row.is_variant { "    └ " } else { "{letters.position_of(at)} ".pad_start(4) }
  [
    Run { text: margin, style: Style { dim: true } },
    Run { text: spellings.label(row.spelling), style: Style { bold: not row.is_variant } },
  ]
}
