// The boxes that open over the panels.
import extra/term_ui as ui
import extra/tui { Style }
import ./app { App }

pub fn show(edit app: App) {
  match app.dialog {
    :closed => {}
    :add_letters => add(edit app, "Add letters", as_variants: false)
    :add_variants => add(edit app, "Add variants", as_variants: true)
  }
}

fn add(edit app: App, title: Str, as_variants: Bool) {
  ui.dialog("add", title, () => {
    ui.text("Type one, or several with spaces between them. A space by itself lists the space.")
    if ui.text_input("spellings", edit app.typed, placeholder: "ch ll ŵ") {
      app.add_typed(as_variants)
    }

    if app.notice is :warning(message) { ui.text(message, style: Style { color: :red }) }
    if ui.is_pressed(:escape, help: "cancel") { app.open(:closed) }
  })
}
