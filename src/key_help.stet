// The play screen's bottom line, which offers the keys that are of use now.
import ./app { App }

const yes = "y flood it"
const ways_out = "< > voyage   l list   q quit"

pub fn line(app: App) -> Text {
  attempt = app.attempt()
  if attempt.warning is not none {
    // Until y works, its place is left blank, so that the rest doesn't move when it appears.
    offer = if app.has_unseen_warning() { " ".repeat(yes.size) } else { yes }
    return "{offer}   n step back   {ways_out}"
  }

  can_redo = attempt.next_redo() is not none
  match attempt.outcome() {
    :underway => {
      // To fit in 80 columns, this line has narrower gaps, and drops a word to make room for x.
      arrows = if can_redo { "arrows" } else { "arrows wade" }
      "{arrows}  {ways_back(can_redo, gap: "  ")}  h hint  < > voyage  l list  ? guide  q quit"
    }
    :won => "Enter next voyage   {ways_back(can_redo)}   {ways_out}"
    :flooded => "{ways_back(can_redo)}   {ways_out}"
  }
}

fn ways_back(can_redo: Bool, gap: Str = "   ") -> Text {
  redo = if can_redo { "x redo{gap}" } else { "" }
  "u undo{gap}{redo}r restart"
}
