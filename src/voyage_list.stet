// The list of voyages, with how each one stands.
import extra/term_ui as ui
import ./attempt { Attempt }
import ./styles
import ./voyages

// `status` draws one row.
pub fn show(attempts: [Attempt], chosen: Size, status: fn()) {
  ui.label("THE LOGBOOK", style: styles.title, align: :center)
  status()
  for index, attempt in attempts {
    if index == chosen {
      ui.label(" > {row(index, attempt)}", style: styles.title)
    } else {
      ui.label("   {row(index, attempt)}")
    }
  }

  ui.spacer()
  ui.label("up down choose   Enter turn to it   Esc or l back   q quit", style: styles.quiet)
}

fn row(index: Size, attempt: Attempt) -> Text {
  voyage = voyages.all[index]
  number = "{index + 1}.".pad_start(3)
  best = match attempt.best_steps() {
    none => ""
    some(steps) if steps == voyage.par => "best {steps} ★"
    some(steps) => "best {steps}"
  }

  is_under_way = attempt.outcome() is :underway and attempt.steps() > 0
  steps = if is_under_way { "{attempt.steps().with_noun("step", "steps")} under way" } else { "" }
  "{number} {voyage.title.pad_end(20)} par {voyage.par}   {best.pad_end(12)} {steps}"
}
