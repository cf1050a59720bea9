// The panel that shows where the trusted lists disagree with the outline.
import extra/term_ui as ui
import extra/tui { Run, Style }
import ./app { App }
import ./hints { Mark }
import ./keys
import ./spellings
import ./trusted { Demand, Finding, Pair }

pub fn show(edit app: App) {
  if app.findings.is_empty() { return ui.panel("Trusted lists", () => all_clear(app)) }

  ui.panel(
    "Trusted lists: {app.findings.size.with_noun("problem", "problems")}",
    height: :fill,
    () => {
      selected = ui.list(
        "findings",
        app.findings.size,
        app.selected_finding,
        at => finding_rows(app, app.findings[at]),
      )
      app.select_finding(selected)
      if keys.is_enter(help: "all its pairs") { app.open(:details) }
      if app.findings[selected].row() is some(row)
          and ui.is_pressed(:char('g'), help: "go to the letter") {
        app.select(row)
        ui.focus("outline")
      }
    },
  )
}

fn all_clear(app: App) {
  pair_count = app.lists.trusted.sum(list => max(list.words.size - 1, 0))
  if pair_count == 0 {
    ui.text("Nothing to check. Name a sorted list with --trusted.", style: Style { dim: true })
  } else {
    ui.text(
      "✓ The order agrees with {pair_count.with_noun("pair", "pairs")} of words.",
      style: Style { color: :green },
    )
  }
}

pub table mark_run(mark: Mark) -> Run {
  :clear     => Run { text: " " }
  :misplaced => Run { text: "✗", style: Style { color: :red, bold: true } }
  :in_circle => Run { text: "↻", style: Style { color: :magenta, bold: true } }
}

// Pairs that are shown together, each after the same text.
type PairGroup { lead: Text, pairs: List<Pair> }

fn pair_groups(app: App, finding: Finding) -> List<PairGroup> {
  claim every pair: Pair {
    finding.has_pair(pair) == any group in result { group.pairs.has(pair) }
  }

  match finding {
    :circle(steps) =>
      steps.map(step => PairGroup { lead: "{demand_text(app, step.demand)}: ", pairs: step.pairs })
    :misplaced(evidence) => [PairGroup { lead: "", pairs: evidence.pairs }]
    :prefix(pair) => [PairGroup { lead: "", pairs: [pair] }]
    :unlisted(_, pairs) => [PairGroup { lead: "", pairs }]
  }
}

fn finding_rows(app: App, finding: Finding) {
  headline_row(app, finding)
  for group in pair_groups(app, finding) { example_rows(app, finding, group) }
}

// Shows what can be done about a finding, and all of its pairs in full.
pub fn details(app: App, finding: Finding) {
  headline_row(app, finding)
  ui.text(advice(app, finding))

  // In a circle, the step that has the fewest pairs is the likeliest to be a slip.
  groups = pair_groups(app, finding).sorted_by(group => group.pairs.size)
  rows = groups.flat_map(group => group.pairs.map(pair => (group.lead[..], pair)))

  ui.scroll_list("pairs", rows.size, at => {
    (lead, pair) = rows[at]
    ui.styled_text([
      Run { text: "{lead}{words_text(app, pair)}" },
      Run { text: "  {source_text(app, pair)}", style: Style { dim: true } },
    ])
    reading_hints(app, finding, pair)
    nesting_hint(app, pair)
  })
}

fn headline_row(app: App, finding: Finding) {
  ui.styled_text([
    sign(finding),
    Run { text: " {headline(app, finding)}", style: Style { bold: true } },
  ])
}

fn advice(app: App, finding: Finding) -> Str {
  match finding {
    :circle(_) => "No order of these letters satisfies all of the pairs. A letter group may be missing, a variant may be nested wrongly, or a list may have a mistake."
    :misplaced(evidence) => {
      is_below_its_base = app.outline.base_of(evidence.demand.earlier) == evidence.demand.later
      if is_below_its_base {
        "A letter comes before its variants. Unnest the variant, move it up, and nest the letter under it."
      } else {
        "Move one of the two past the other."
      }
    }
    :prefix(_) => "The shorter word sorts first in any order. A letter group may be missing, a variant may be nested wrongly, or the list may have a mistake."
    :unlisted(_, _) => "Add it to the outline, as a letter or as a variant."
  }
}

fn reading_hints(app: App, finding: Finding, pair: Pair) {
  if finding is :prefix(_) | :unlisted(_, _) { return }
  for reading in hints.deciding_readings(pair, app.outline, app.lists.trusted) {
    ui.text("    Is the reading {reading.label()} right here?", style: Style { color: :yellow })
  }
}

fn nesting_hint(app: App, pair: Pair) {
  (first, second) = hints.ignored_variants(pair, app.outline, app.lists.trusted) else return
  hint = "    {spelling_at(app, first)} and {spelling_at(app, second)} count as one letter here. Should they?"
  ui.label(hint, style: Style { color: :yellow })
}

fn sign(finding: Finding) -> Run {
  match finding {
    :circle(_) => mark_run(:in_circle)
    :misplaced(_) | :prefix(_) => mark_run(:misplaced)
    :unlisted(_, _) => Run { text: "?", style: Style { color: :yellow, bold: true } }
  }
}

fn headline(app: App, finding: Finding) -> Text {
  match finding {
    :circle(steps) => {
      around = steps.map(step => spelling_at(app, step.demand.earlier))
      "The lists demand a circle: {around.join(" < ")} < {around[0]}"
    }
    :misplaced(evidence) => "{spelling_at(app, evidence.demand.earlier)} must come before {spelling_at(app, evidence.demand.later)}"
    :prefix(_) => "A word is listed before its own beginning"
    :unlisted(char, pairs) => "{spellings.label("{char}")} isn't listed, so {pairs.size.with_noun("pair", "pairs")} can't be checked"
  }
}

// Shows the first of the pairs, and how many others there are.
fn example_rows(app: App, finding: Finding, group: PairGroup) {
  pairs = group.pairs
  more = if pairs.size > 1 { " +{(pairs.size - 1).with_commas()} more" } else { "" }
  ui.styled_text(
    [
      Run { text: "  {group.lead}{words_text(app, pairs[0])}" },
      Run { text: "{more}  {source_text(app, pairs[0])}", style: Style { dim: true } },
    ],
    wraps: false,
  )
  reading_hints(app, finding, pairs[0])
  nesting_hint(app, pairs[0])
}

fn demand_text(app: App, demand: Demand) -> Text {
  "{spelling_at(app, demand.earlier)} < {spelling_at(app, demand.later)}"
}

fn spelling_at(app: App, row: Size) -> Text { spellings.label(app.outline.rows[row].spelling) }

fn words_text(app: App, pair: Pair) -> Text {
  (first, second) = pair.words(app.lists.trusted)
  "{first.text} before {second.text}"
}

fn source_text(app: App, pair: Pair) -> Text {
  (first, _) = pair.words(app.lists.trusted)
  "{app.lists.trusted[pair.list].name}:{first.line}"
}
