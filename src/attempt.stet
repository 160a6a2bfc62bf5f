// One try at a voyage: the steps taken so far, a step that's waiting to be confirmed, and the
// earlier tries that undo can go back to.
import ./chart { Direction }
import ./sea { Sea }

// A step that would flood a village, with its result.
pub data Warning { direction: Direction, sea: Sea }

pub type Attempt {
  pub readonly sea: Sea,
  // The sea before each step since the start or the last restart.
  pub readonly past: List<Sea> = [],
  // For each restart, the dry seas of the try that it ended, from the first to the last.
  pub readonly set_aside: List<List<Sea>> = [],
  pub readonly warning: Warning? = none,
}
  // Nothing follows a flood, so going back never leads to one.
  claim every earlier in @past { earlier.are_doorsteps_dry() }
  claim every seas in @set_aside {
    every earlier in seas { earlier.are_doorsteps_dry() }
  }
  claim @warning is none or @sea.are_doorsteps_dry()

  // Taking back a restart always has a sea to bring back.
  claim every seas in @set_aside { not seas.is_empty() }

  // However an attempt goes, forward or back, no water, stone or barge is made or lost.
  claim every earlier in @past { earlier.has_same_stock(@sea) }
  claim every seas in @set_aside {
    every earlier in seas { earlier.has_same_stock(@sea) }
  }
  claim if @warning is some(warning) { warning.sea.has_same_stock(@sea) }
  claim every method { @sea.has_same_stock(old @sea) }

pub type Outcome = underway | won | flooded

pub fn Attempt.new(take sea: Sea) -> Attempt { Attempt { sea } }

pub fn Attempt.outcome(self) -> Outcome {
  claim (result is :won) == (@sea.are_doorsteps_dry() and @sea.is_every_mill_supplied())
  claim (result is :flooded) == not @sea.are_doorsteps_dry()

  if not @sea.flooded().is_empty() { return :flooded }
  if @sea.mills_waiting() == 0 { :won } else { :underway }
}

// The sea to draw, which is the result of the step in question if there is one.
pub fn Attempt.shown(self) -> read Sea {
  claim if @warning is some(warning) {
    identical(result, warning.sea)
  } else {
    identical(result, @sea)
  }

  if @warning is some(warning) { warning.sea } else { @sea }
}

// The sea one step before the one that's shown. At the start, they're the same.
pub fn Attempt.before_shown(self) -> read Sea {
  if @warning is none and not @past.is_empty() { @past[@past.size - 1] } else { @sea }
}

// Whether this is `before` with that step taken, or held as a warning if it floods a village.
pub spec fn Attempt.is_one_step_on(self, before: Attempt, direction: Direction) -> Bool {
  some((giant, things)) = before.sea.places_after(direction) else return false
  next = if @warning is some(warning) { warning.sea } else { @sea }
  next.giant == giant
    and next.things == things
    and identical(@set_aside, before.set_aside)
    and if next.are_doorsteps_dry() {
      @warning is none and identical(@past, before.past + [before.sea])
    } else {
      @warning?.direction == direction
        and identical(@sea, before.sea)
        and identical(@past, before.past)
    }
}

// Takes a step at once, unless it would flood a village. That one becomes the warning.
pub fn Attempt.step(edit self, direction: Direction) {
  require @warning is none and @outcome() is not :flooded

  claim @sea.are_doorsteps_dry()
  claim succeeds == ((old @sea).places_after(direction) is not none)
  claim if fails { identical(self, old self) }
  claim identical(@set_aside, old @set_aside)
  claim if succeeds { identical(@shown(), (old @sea).after_step(direction)) }
  claim if @warning is some(warning) {
    not warning.sea.are_doorsteps_dry()
      and warning.direction == direction
      and identical(@sea, old @sea)
      and identical(@past, old @past)
  }

  claim if succeeds and @warning is none { identical(@past, old @past + [old @sea]) }

  next = @sea.after_step(direction)
  if next.flooded().is_empty() {
    @past.push(replace(edit @sea, next))
  } else {
    @warning = Warning { direction, sea: next }
  }
}

pub fn Attempt.confirm(edit self) {
  claim identical(@sea, (old self).shown()) and @warning is none
  claim if old @warning is not none { identical(@past, old @past + [old @sea]) }
  claim identical(@set_aside, old @set_aside)

  if @warning.take() is some(warning) { @past.push(replace(edit @sea, warning.sea)) }
}

pub fn Attempt.can_undo(self) -> Bool {
  // There's nothing to undo just when an undo would leave it as it is.
  claim result == not @is_undone(self)

  @warning is not none or not @past.is_empty() or not @set_aside.is_empty()
}

// Whether the next thing for undo to take back is a restart.
pub fn Attempt.is_just_restarted(self) -> Bool {
  @warning is none and @past.is_empty() and not @set_aside.is_empty()
}

// Whether this is `before`, less its warning, or else its last step, or else its last restart.
pub spec fn Attempt.is_undone(self, before: Attempt) -> Bool {
  @warning is none
    and if before.warning is none and not before.past.is_empty() {
      identical(@past + [@sea], before.past) and identical(@set_aside, before.set_aside)
    } else if before.warning is none and before.set_aside.last() is some(seas) {
      identical(@past + [@sea], seas) and identical(@set_aside + [seas], before.set_aside)
    } else {
      identical(@sea, before.sea)
        and identical(@past, before.past)
        and identical(@set_aside, before.set_aside)
    }
}

// Takes back the step in question, or else the last step or restart.
pub fn Attempt.undo(edit self) {
  claim @is_undone(old self)

  if @is_just_restarted() and @set_aside.pop() is some(seas) { @past = seas }
  if @warning.take() is none and @past.pop() is some(before) { @sea = before }
}

// Whether this is `before` back at its first sea, with each of its dry seas set aside.
pub spec fn Attempt.is_restarted(self, before: Attempt) -> Bool {
  dry_seas = if before.sea.are_doorsteps_dry() { before.past + [before.sea] } else { before.past }
  identical(@sea, before.past.first() else before.sea)
    and @past.is_empty()
    and @warning is none
    and if before.past.is_empty() {
      identical(@set_aside, before.set_aside)
    } else {
      @set_aside.last() is some(seas)
        and identical(seas, dry_seas)
        and identical(@set_aside, before.set_aside + [seas])
    }
}

pub fn Attempt.restart(edit self) {
  claim @is_restarted(old self)

  @warning = none
  if @past.is_empty() { return }

  // A flood isn't kept, since only confirming its warning may bring one about.
  if @outcome() is not :flooded { @past.push(@sea) }
  @sea = @past[0]
  @set_aside.push(replace(edit @past, []))
}

// A restart loses nothing: one undo later, all is as it was before any warning or flood.
pub fn survives_restart(take attempt: Attempt) -> ProofOnly<Bool> {
  require not attempt.past.is_empty()

  claim result

  var dry = copy attempt
  if dry.warning is not none or dry.outcome() is :flooded { dry.undo() }
  attempt.restart()
  attempt.undo()
  proof_only(identical(attempt, dry))
}
