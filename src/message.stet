// The three rows under the map, which tell of a warning, a flood, a win, a notice or the news.
import extra/term_ui as ui
import ./app { App, Notice }
import ./news
import ./sea { Sea }
import ./styles

pub fn show(app: App) {
  attempt = app.attempt()
  if attempt.warning is some(warning) {
    names = flooded_names(warning.sea)
    ui.label("That step would flood {names}, as you can see.", style: styles.alarm)
    return ui.label("It hasn't happened yet. Take the step anyway?")
  }

  match attempt.outcome() {
    :flooded => {
      verb = if attempt.track.sea.flooded().size == 1 { "is" } else { "are" }
      ui.label("{flooded_names(attempt.track.sea)} {verb} flooded.", style: styles.alarm)
      ui.label("Nobody wants a millstone now. They want a mop.")
    }
    :won => {
      // A win can fill all three rows, so a notice shares the first.
      ui.row(gap: 1, () => {
        ui.label("Delivered, and every doorstep is dry!", style: styles.cheer)
        if app.notice is some(notice) { ui.label(notice_text(notice), style: styles.advice) }
      })

      if attempt.steps() <= app.voyage().par { ui.label("No giant could do it in fewer steps.") }
      if app.voyages_won() == app.attempts.size {
        ui.label("Her promise is kept. There's bread on every island, and she can dry her socks.")
      }
    }
    :underway => if app.notice is some(notice) {
      ui.text(notice_text(notice), style: styles.advice)
    } else {
      ui.text(news.between(app.before_shown(), attempt.track.sea).join(" "), style: styles.news)
    }
  }
}

fn flooded_names(sea: Sea) -> Text {
  sea.flooded().map(village => sea.chart.villages[village].name).join(" and ")
}

fn notice_text(notice: Notice) -> Text {
  match notice {
    :refused(refusal) => refusal.message
    :restart_undone => "The restart is undone."
    :restart_redone => "The restart is redone."
    :nothing_to_redo => "Nothing to redo."
    :new_best(steps, beaten) => "A new best: {steps} beats {beaten}."
    :awaiting_hint => ""
    :hint(hint) => {
      route = hint.route
        else return "A gull circles, and finds no dry way from here. Undo, or start again."
      steps = route.size.with_noun("step", "steps")
      "A gull calls, \"Go {route[0].name}!\" She could finish in {steps}."
    }
  }
}
