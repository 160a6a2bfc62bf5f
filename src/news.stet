// Says in words what a step did.
import ./sea { Sea }

// One sentence for each thing that happened between two seas.
pub fn between(before: Sea, after: Sea) -> List<Text> {
  var sentences = List<Text>()
  for square in 0..after.things.size {
    if on_square(before, after, square) is some(sentence) { sentences.push_unique(sentence) }
  }

  for index, basin in after.basins {
    gain = basin.barrels - before.basins[index].barrels
    if gain > 0 {
      name = after.chart.outlines[index].name
      sentences.push("{name} gains {gain.with_noun("barrel", "barrels")} over the ridge.")
    }
  }

  sentences
}

fn on_square(before: Sea, after: Sea, square: Size) -> Str? {
  match (before.things[square], after.things[square]) {
    (:nothing, :stone) if after.chart.grounds[square] is :mill => "The sails begin to turn."
    (:nothing, :stone) if after.is_wet(square) => "Splash! The millstone is stuck in the water."
    (:barge, :laden_barge) => "The millstone rumbles aboard."
    (:barge | :laden_barge, :barge | :laden_barge) => {
      match (before.floats_barge(square), after.floats_barge(square)) {
        (false, true) => "The barge lifts!"
        (true, false) => "The barge settles on the bottom."
        else => none
      }
    }
    _ if after.chart.bed(square)?.kind is some(:ford) => {
      match (before.is_wet(square), after.is_wet(square)) {
        (true, false) => "The ford is uncovered!"
        (false, true) => "The water closes over the ford."
        else => none
      }
    }
    else => none
  }
}
