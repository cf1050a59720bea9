// The panel that shows the sample index in the current order.
import extra/term_ui as ui
import extra/tui { Run, Style }
import ./app { App }
import ./collation
import ./index { Entry }
import ./spellings
import ./splitting

pub fn show(app: App) {
  ui.panel(title(app), width: :fill, height: :fill, () => {
    if app.index.is_empty() {
      return ui.text("There are no sample words. Name a file of them with --index.", style: Style {
        dim: true,
      })
    }

    ui.scroll_list("index", app.index.size, place => entry_row(app, app.index[place]))
    if ui.has_changed("order", "{app.revision}") { scroll_to_change(app.index) }
  })
}

fn title(app: App) -> Text {
  moved = app.index.count(entry => entry.rise != 0)
  words = app.index.size.with_noun("word", "words")
  if moved == 0 { "Index: {words}" } else { "Index: {words}, {moved.with_commas()} moved" }
}

// Brings a word that has moved into view, unless one is there already.
fn scroll_to_change(entries: [Entry]) {
  (first, end) = ui.visible_items("index")
  if entries.first_items(end).last_items(end - first).any(entry => entry.rise != 0) { return }
  if entries.find_where(entry => entry.rise != 0) is some(place) { ui.scroll_to("index", place) }
}

fn entry_row(app: App, entry: Entry) {
  word = app.lists.sample.words[entry.word].text
  ui.row(gap: 1, () => {
    if entry.rise > 0 {
      ui.label("▲{entry.rise}", style: Style { color: :green }, width: :fixed(rise_width(app)))
    } else {
      fall = if entry.rise < 0 { "▼{-entry.rise}" } else { "" }
      ui.label(fall, style: Style { color: :magenta }, width: :fixed(rise_width(app)))
    }

    ui.text(word, width: :weighted(2))
    ui.styled_text(split_runs(app, word), width: :weighted(3))
  })
}

fn rise_width(app: App) -> Size { "{app.index.size}".size + 1 }

const dot = Run { text: "·", style: Style { dim: true } }

// Shows how a word is split, with the selected item and any unlisted letters picked out.
fn split_runs(app: App, word: Str) -> List<Run> {
  var runs = List<Run>()
  for piece in splitting.split(app.outline, word) {
    shown: List<Run> = match piece.unit {
      :listed(item) => item_runs(app, item)
      :unlisted(char) if collation.is_skipped(char) => continue
      :unlisted(char) => [
        Run { text: "{spellings.label("{char}")}?", style: Style { color: :yellow, bold: true } },
      ]
    }

    if not runs.is_empty() { runs.push(dot) }
    runs.append(shown)
  }

  runs
}

fn item_runs(app: App, item: Size) -> List<Run> {
  is_selected = item == app.selected
  reading = app.outline.reading_at(item)
    else return [listed_run(app.outline.spelling_at(item), is_selected)]

  var runs: List<Run> = [listed_run("(", is_selected)]
  for at, part in reading.parts {
    if at > 0 { runs.push(dot) }
    runs.push(listed_run(part, is_selected or app.outline.row_of(part) == app.selected))
  }

  runs + [listed_run(")", is_selected)]
}

fn listed_run(text: Str, is_selected: Bool) -> Run {
  Run {
    text: spellings.label(text),
    style: if is_selected { Style { color: :cyan, bold: true, underline: true } } else { Style {} },
  }
}
