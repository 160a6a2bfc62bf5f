// All of her play on one voyage: the try that she's on, a step that's waiting to be confirmed, the
// earlier tries that undo can go back to, what redo can put back, and the best win.
part attempt_entry

import ./chart { Direction }
import ./sea { Sea }
import ./track { Step, Track }

// A step that would flood a village, with its result.
pub data Warning { direction: Direction, sea: Sea }

pub type Move = step(Direction) | restart

// A move that undo took back, with the sea that it had led to.
pub data Undone { move: Move, sea: Sea }

// Whether this move can be made at `from`, on a voyage from `start`, and gives just its sea.
spec fn Undone.follows(self, from: Sea, start: Sea) -> Bool {
  match @move {
    :step(direction) => Step { from, direction }.leads_to(@sea)
    :restart => from.are_doorsteps_dry() and identical(@sea, start)
  }
}

pub type Attempt {
  // The try that she's on, since the start or the last restart.
  pub readonly track: Track,
  // For each restart, the dry part of the try that it ended.
  pub readonly set_aside: List<Track> = [],
  // What redo can put back, beginning with the last of these.
  pub readonly undone: List<Undone> = [],
  pub readonly warning: Warning? = none,
  // The shortest win so far.
  pub readonly best: Frozen<Track>? = none,
}
  // Nothing follows a flood, so going back never leads to one.
  claim every step in @track.past { step.from.are_doorsteps_dry() }
  claim every track in @set_aside {
    track.sea.are_doorsteps_dry() and every step in track.past { step.from.are_doorsteps_dry() }
  }
  claim @warning is none or @track.sea.are_doorsteps_dry()

  // However an attempt goes, forward or back, no water, stone or barge is made or lost.
  claim every step in @track.past { step.from.has_same_stock(@track.sea) }
  claim every track in @set_aside {
    track.sea.has_same_stock(@track.sea)
      and every step in track.past { step.from.has_same_stock(@track.sea) }
  }
  claim every next in @undone { next.sea.has_same_stock(@track.sea) }
  claim if @warning is some(warning) { warning.sea.has_same_stock(@track.sea) }
  claim every method { @track.sea.has_same_stock(old @track.sea) }

  // Every position is one that steps reach from the start, and the best is a dry win.
  claim @track.is_path_from(@start())
  claim every track in @set_aside { track.is_dry_path_from(@start()) }
  claim if @best is some(best) {
    best.is_dry_path_from(@start()) and best.sea.is_every_mill_supplied()
  }
  claim if @warning is some(warning) {
    Step { from: @track.sea, direction: warning.direction }.leads_to(warning.sea)
  }
  claim every i, next in @undone {
    next.follows(@undone.get(i + 1)?.sea else @track.sea, @start())
  }
  claim every method { identical(@start(), (old self).start()) }

  // A best only ever falls, and only by a step that wins.
  claim every method { @has_best_as_good_as(old self) }
  claim every method except [step] { identical(@best, old @best) }

pub type Outcome = underway | won | flooded

pub fn Attempt.new(take sea: Sea) -> Attempt { Attempt { track: Track.new(sea) } }

pub spec fn Attempt.start(self) -> Sea { @track.sea_after(0) }

pub fn Attempt.outcome(self) -> Outcome {
  claim (result is :won) == (@track.sea.are_doorsteps_dry() and @track.sea.is_every_mill_supplied())
  claim (result is :flooded) == not @track.sea.are_doorsteps_dry()

  if not @track.sea.flooded().is_empty() { return :flooded }
  if @track.sea.mills_waiting() == 0 { :won } else { :underway }
}

pub fn Attempt.steps(self) -> Size { @track.past.size }
pub fn Attempt.best_steps(self) -> Size? { @best?.past.size }

// Whether this has the best that `before` had, or has just been won in fewer steps.
pub spec fn Attempt.has_best_as_good_as(self, before: Attempt) -> Bool {
  identical(@best, before.best)
    or (@best is some(best)
      and best.past.size == @track.past.size
      and @track.sea.are_doorsteps_dry()
      and @track.sea.is_every_mill_supplied()
      and if before.best is some(earlier) { best.past.size < earlier.past.size })
}

// The sea to draw, which is the result of the step in question if there is one.
pub fn Attempt.shown(self) -> read Sea {
  claim if @warning is some(warning) {
    identical(result, warning.sea)
  } else {
    identical(result, @track.sea)
  }

  if @warning is some(warning) { warning.sea } else { @track.sea }
}

// Whether this is `before` with that step taken, or held as a warning if it floods a village.
pub spec fn Attempt.is_one_step_on(self, before: Attempt, direction: Direction) -> Bool {
  some((giant, things)) = before.track.sea.places_after(direction) else return false
  next = if @warning is some(warning) { warning.sea } else { @track.sea }
  next.giant == giant
    and next.things == things
    and identical(@set_aside, before.set_aside)
    and if next.are_doorsteps_dry() {
      @warning is none and @track.continues(before.track, direction) and @undone.is_empty()
    } else {
      @warning?.direction == direction
        and identical(@track, before.track)
        and identical(@undone, before.undone)
    }
}

// Takes a step at once, unless it would flood a village. That one becomes the warning.
pub fn Attempt.step(edit self, direction: Direction) {
  require @warning is none and @outcome() is :underway

  claim @track.sea.are_doorsteps_dry()
  claim succeeds == ((old @track.sea).places_after(direction) is not none)
  claim if fails { identical(self, old self) }
  claim identical(@set_aside, old @set_aside)
  claim if succeeds { identical(@shown(), (old @track.sea).after_step(direction)) }
  claim if @warning is some(warning) {
    not warning.sea.are_doorsteps_dry()
      and warning.direction == direction
      and identical(@track, old @track)
      and identical(@undone, old @undone)
  }

  claim if succeeds and @warning is none {
    @track.continues(old @track, direction) and @undone.is_empty()
  }

  // No win is missed.
  claim if @track.sea.is_every_mill_supplied() {
    @best is some(best) and best.past.size <= @track.past.size
  }

  next = @track.sea.after_step(direction)
  if next.flooded().is_empty() {
    @undone.clear()
    @track.advance(direction, next)
    if @outcome() is :won and @is_beaten_by(@steps()) { @best = Frozen.of(@track) }
  } else {
    @warning = Warning { direction, sea: next }
  }
}

fn Attempt.is_beaten_by(self, steps: Size) -> Bool {
  best = @best_steps() else return true
  steps < best
}

pub fn Attempt.confirm(edit self) {
  claim identical(@track.sea, (old self).shown()) and @warning is none
  claim if old @warning is some(warning) {
    @track.continues(old @track, warning.direction) and @undone.is_empty()
  } else {
    identical(self, old self)
  }

  claim identical(@set_aside, old @set_aside)

  if @warning.take() is some(warning) {
    @undone.clear()
    @track.advance(warning.direction, warning.sea)
  }
}

// Whether the next thing for undo to take back is a restart.
pub fn Attempt.is_just_restarted(self) -> Bool {
  @warning is none and @track.past.is_empty() and not @set_aside.is_empty()
}

// Whether this is `before`, less its warning, or else its last step, or else its last restart.
pub spec fn Attempt.is_undone(self, before: Attempt) -> Bool {
  @warning is none
    and if before.warning is none and before.track.past.last() is some(step) {
      before.track.continues(@track, step.direction)
        and identical(@set_aside, before.set_aside)
        and identical(
          @undone,
          before.undone + [Undone { move: :step(step.direction), sea: before.track.sea }],
        )
    } else if before.warning is none and before.set_aside.last() is some(track) {
      identical(@track, track)
        and identical(@set_aside + [track], before.set_aside)
        and identical(@undone, before.undone + [Undone { move: :restart, sea: before.track.sea }])
    } else {
      identical(@track, before.track)
        and identical(@set_aside, before.set_aside)
        and identical(@undone, before.undone)
    }
}

// Takes back the step in question, or else the last step or restart.
pub fn Attempt.undo(edit self) {
  claim @is_undone(old self)

  if @warning.take() is not none { return }
  if @track.past.pop() is some(step) {
    @undone.push(Undone { move: :step(step.direction), sea: replace(edit @track.sea, step.from) })
  } else if @set_aside.pop() is some(earlier) {
    @undone.push(Undone { move: :restart, sea: replace(edit @track, earlier).sea })
  }
}

// The move that redo would put back. A warning has to be answered first.
pub fn Attempt.next_redo(self) -> Move? {
  if @warning is none { @undone.last()?.move } else { none }
}

// Whether this is `before` with the last move that was undone put back, so that undo would give
// `before` again. A step that flooded a village is only held as a warning.
pub spec fn Attempt.is_redone(self, before: Attempt) -> Bool {
  if before.warning is not none { return identical(self, before) }
  next = before.undone.last() else return identical(self, before)
  before.is_undone(self)
    and identical(@best, before.best)
    and @track.sea.are_doorsteps_dry()
    and if next.sea.are_doorsteps_dry() {
      @warning is none
        and identical(@track.sea, next.sea)
        and identical(@undone + [next], before.undone)
    } else {
      @warning is some(warning)
        and next.move == :step(warning.direction)
        and identical(warning.sea, next.sea)
    }
}

// Puts back the last move that undo took away, unless it flooded a village. That one becomes the
// warning again, since only confirming a warning may bring a flood about.
pub fn Attempt.redo(edit self) {
  claim @is_redone(old self)

  if @warning is not none { return }
  next = @undone.pop() else return
  match next.move {
    :step(direction) => if next.sea.flooded().is_empty() {
      @track.advance(direction, next.sea)
    } else {
      @warning = Warning { direction, sea: next.sea }
      @undone.push(next)  // She may turn the warning down, and redo it later.
    }
    :restart => @set_aside.push(replace(edit @track, Track.new(next.sea)))
  }
}

// Redo gives back exactly what undo took away, and a flood once it has been confirmed again. That
// includes what was waiting to be redone, so it holds for any number of undos and as many redos.
pub fn survives_undo(take attempt: Attempt) -> ProofOnly<Bool> {
  require attempt.warning is none
    and not (attempt.track.past.is_empty() and attempt.set_aside.is_empty())

  claim result

  before = copy attempt
  attempt.undo()
  attempt.redo()
  if before.outcome() is :flooded { attempt.confirm() }
  proof_only(identical(attempt, before))
}

// Whether this is `before` back at its first sea, with each of its dry seas set aside.
pub spec fn Attempt.is_restarted(self, before: Attempt) -> Bool {
  identical(@track.sea, before.track.past.first()?.from else before.track.sea)
    and @track.past.is_empty()
    and @warning is none
    and if before.track.past.is_empty() {
      identical(@set_aside, before.set_aside) and identical(@undone, before.undone)
    } else {
      @set_aside.last() is some(track)
        and track.is_dry_part_of(before.track)
        and identical(@set_aside, before.set_aside + [track])
        and @undone.is_empty()
    }
}

pub fn Attempt.restart(edit self) {
  claim @is_restarted(old self)

  @warning = none
  if @track.past.is_empty() { return }

  // A flood isn't kept, since only confirming its warning may bring one about.
  first = copy @track.past[0].from
  if @outcome() is :flooded { @undo() }
  @undone.clear()
  @set_aside.push(replace(edit @track, Track.new(first)))
}

// A restart loses nothing: one undo later, all is as it was before any warning or flood, but for
// what there is to redo.
pub fn survives_restart(take attempt: Attempt) -> ProofOnly<Bool> {
  require not attempt.track.past.is_empty()

  claim result

  var dry = copy attempt
  if dry.warning is not none or dry.outcome() is :flooded { dry.undo() }
  attempt.restart()
  attempt.undo()
  proof_only(identical(attempt, Attempt { ..dry, undone: attempt.undone }))
}
