// Turns an attempt into a logbook's entry, and back again by walking the entry's routes.
part of attempt

import ./logbook { Entry, Flaw, Route }

fn route_of(past: [Step]) -> Route { past.map(step => step.direction) }

// The try that she's on, less a step that flooded a village.
spec fn Attempt.dry_track(self) -> Track {
  claim result.is_dry_part_of(@track)
  claim if @start().are_doorsteps_dry() { result.is_dry_path_from(@start()) }

  if @track.sea.are_doorsteps_dry() or @track.past.is_empty() { return @track }
  last = @track.past.size - 1
  Track { past: @track.past[..last], sea: @track.past[last].from }
}

pub spec fn Attempt.is_kept_in(self, entry: Entry, start: Sea) -> Bool {
  identical(start, @start())
    and start.are_doorsteps_dry()
    and entry.route == route_of(@dry_track().past)
    and entry.set_aside.size == @set_aside.size
    and every i, track in @set_aside { entry.set_aside[i] == route_of(track.past) }
    and if @best is some(best) { entry.best == route_of(best.past) } else { entry.best is none }
}

// What a logbook keeps of this voyage, which leaves out a warning or a flood.
pub fn Attempt.entry(self) -> Entry {
  claim if @start().are_doorsteps_dry() { @is_kept_in(result, @start()) }

  var route = route_of(@track.past)
  if @outcome() is :flooded { _ = route.pop() }
  Entry {
    route,
    set_aside: @set_aside.map(track => route_of(track.past)),
    best: @best.map(best => route_of(best.past)),
  }
}

// Walks a route again. Returns none if a step is refused, floods a village or follows a win.
fn retrace(start: Sea, route: [Direction]) -> Track? {
  claim if result is some(track) {
    track.is_dry_path_from(start)
      and route_of(track.past) == route
      and track.sea.has_same_stock(start)
      and every step in track.past { step.from.has_same_stock(start) }
  }

  // Any track that she has walked is found again.
  claim every walked: Track {
    if walked.is_dry_path_from(start) and route_of(walked.past) == route {
      result is some(track) and identical(track, walked)
    }
  }

  if not start.flooded().is_empty() { return none }
  var track = Track.new(start)
  for at, direction in route {
    invariant every walked: Track {
      if walked.is_dry_path_from(start) and route_of(walked.past) == route {
        identical(track.past, walked.past[..at]) and identical(track.sea, walked.sea_after(at))
      }
    }

    if track.sea.mills_waiting() == 0 { return none }
    next = track.sea.after_step(direction) catch _ { return none }
    if not next.flooded().is_empty() { return none }
    track.advance(direction, next)
  }

  track
}

// Whether this is `before`, less its redo, and its warning or the step that flooded a village.
pub spec fn Attempt.is_resumed_from(self, before: Attempt) -> Bool {
  @warning is none
    and @undone.is_empty()
    and identical(@track, before.dry_track())
    and identical(@set_aside, before.set_aside)
    and identical(@best, before.best)
}

// `source` lets a proof name the voyage that the entry was made from.
pub fn Attempt.from_entry(start: Sea, entry: Entry, source: ProofOnly<Attempt?>) -> Attempt {
  // Whatever the entry holds, no village is flooded, and nothing is made or lost.
  claim if succeeds {
    result.track.sea.are_doorsteps_dry()
      and result.warning is none
      and result.track.sea.has_same_stock(start)
      and identical(result.start(), start)
  }

  claim if source is some(saved) and saved.is_kept_in(entry, start) {
    succeeds and result.is_resumed_from(saved)
  }

  track = retrace(start, entry.route) else fail Flaw.unreachable
  var set_aside = List<Track>()
  for at, route in entry.set_aside {
    invariant if source is some(saved) and saved.is_kept_in(entry, start) {
      identical(set_aside, saved.set_aside[..at])
    }

    set_aside.push(retrace(start, route) else fail Flaw.unreachable)
  }

  route = entry.best else return Attempt { track, set_aside }
  best = retrace(start, route) else fail Flaw.false_best
  if best.sea.mills_waiting() > 0 { fail Flaw.false_best }
  Attempt { track, set_aside, best: Frozen.of(best) }
}
