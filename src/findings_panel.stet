// The panel that shows where the trusted lists disagree with the outline.
import extra/term_ui as ui
import extra/tui { Run, Style }
import ./app { App }
import ./spellings
import ./trusted { Demand, Finding, Mark, Pair }

pub fn show(edit app: App) {
  if app.findings.is_empty() { return ui.panel("Trusted lists", () => all_clear(app)) }

  ui.panel(
    "Trusted lists: {app.findings.size.with_noun("problem", "problems")}",
    height: :fill,
    () => {
      selected = ui.list(
        "findings",
        app.findings.size,
        app.selected_finding,
        at => finding_rows(app, app.findings[at]),
      )
      app.select_finding(selected)
      if app.findings[selected].row() is some(row)
          and ui.is_pressed(:char('g'), help: "go to the letter") {
        app.select(row)
        ui.focus("outline")
      }
    },
  )
}

fn all_clear(app: App) {
  pair_count = app.lists.trusted.sum(list => max(list.words.size - 1, 0))
  if pair_count == 0 {
    ui.text("Nothing to check. Name a sorted list with --trusted.", style: Style { dim: true })
  } else {
    ui.text(
      "✓ The order agrees with {pair_count.with_noun("pair", "pairs")} of words.",
      style: Style { color: :green },
    )
  }
}

pub table mark_run(mark: Mark) -> Run {
  :clear     => Run { text: " " }
  :misplaced => Run { text: "✗", style: Style { color: :red, bold: true } }
  :in_circle => Run { text: "↻", style: Style { color: :magenta, bold: true } }
}

fn finding_rows(app: App, finding: Finding) {
  ui.styled_text([
    sign(finding),
    Run { text: " {headline(app, finding)}", style: Style { bold: true } },
  ])
  match finding {
    :circle(steps) => for step in steps {
      example_row(app, "{demand_text(app, step.demand)}: ", step.pairs)
    }
    :misplaced(evidence) => example_row(app, "", evidence.pairs)
    :prefix(pair) => example_row(app, "", [pair])
    :unlisted(_, pairs) => example_row(app, "", pairs)
  }
}

fn sign(finding: Finding) -> Run {
  match finding {
    :circle(_) => mark_run(:in_circle)
    :misplaced(_) | :prefix(_) => mark_run(:misplaced)
    :unlisted(_, _) => Run { text: "?", style: Style { color: :yellow, bold: true } }
  }
}

fn headline(app: App, finding: Finding) -> Text {
  match finding {
    :circle(steps) => {
      around = steps.map(step => spelling_at(app, step.demand.earlier))
      "The lists demand a circle: {around.join(" < ")} < {around[0]}"
    }
    :misplaced(evidence) => "{spelling_at(app, evidence.demand.earlier)} must come before {spelling_at(app, evidence.demand.later)}"
    :prefix(_) => "A word is listed before its own beginning"
    :unlisted(char, pairs) =>
      "{char} isn't listed, so {pairs.size.with_noun("pair", "pairs")} can't be checked"
  }
}

// Shows the first of the pairs, and how many others there are.
fn example_row(app: App, lead: Str, pairs: [Pair]) {
  more = if pairs.size > 1 { " +{(pairs.size - 1).with_commas()} more" } else { "" }
  ui.styled_text(
    [
      Run { text: "  {lead}{words_text(app, pairs[0])}" },
      Run { text: "{more}  {source_text(app, pairs[0])}", style: Style { dim: true } },
    ],
    wraps: false,
  )
}

fn demand_text(app: App, demand: Demand) -> Text {
  "{spelling_at(app, demand.earlier)} < {spelling_at(app, demand.later)}"
}

fn spelling_at(app: App, row: Size) -> Text { spellings.label(app.outline.rows[row].spelling) }

fn words_text(app: App, pair: Pair) -> Text {
  (first, second) = pair.words(app.lists.trusted)
  "{first.text} before {second.text}"
}

fn source_text(app: App, pair: Pair) -> Text {
  (first, _) = pair.words(app.lists.trusted)
  "{app.lists.trusted[pair.list].name}:{first.line}"
}
