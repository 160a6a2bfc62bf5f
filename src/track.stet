// One try at a voyage: the steps that she has taken from its start, and where they've led.
import ./chart { Direction }
import ./sea { Sea }

// A step that has been taken, with the sea before it.
pub data Step { from: Sea, direction: Direction }

// `sea` is the one after the last of the steps.
pub data Track { past: List<Step>, sea: Sea }

pub fn Track.new(take start: Sea) -> Track { Track { past: [], sea: start } }

// Adds a step, whose result the caller has already worked out.
pub fn Track.advance(edit self, direction: Direction, take next: Sea) {
  @past.push(Step { from: replace(edit @sea, next), direction })
}

// Whether the rules allow this step, before any win or flood, and it gives just that sea.
pub spec fn Step.leads_to(self, next: Sea) -> Bool {
  @from.are_doorsteps_dry()
    and not @from.is_every_mill_supplied()
    and (identical(next, @from.after_step(@direction)) catch _ { false })
}

// The sea after the first `count` of the steps.
pub spec fn Track.sea_after(self, count: Int) -> Sea { @past.get(count)?.from else @sea }

// Whether the steps lead one to the next, from `start` to this track's sea.
pub spec fn Track.is_path_from(self, start: Sea) -> Bool {
  identical(@sea_after(0), start)
    and every i in 0..@past.size { @past[i].leads_to(@sea_after(i + 1)) }
}

pub spec fn Track.is_dry_path_from(self, start: Sea) -> Bool {
  @is_path_from(start) and @sea.are_doorsteps_dry()
}

// Whether this has the steps of `before`, and then one more in that direction from its sea.
pub spec fn Track.continues(self, before: Track, direction: Direction) -> Bool {
  identical(@past, before.past + [Step { from: before.sea, direction }])
}

// Whether this is `whole`, less a step that flooded a village.
pub spec fn Track.is_dry_part_of(self, whole: Track) -> Bool {
  if not whole.sea.are_doorsteps_dry() and whole.past.last() is some(step) {
    whole.continues(self, step.direction)
  } else {
    identical(self, whole)
  }
}
