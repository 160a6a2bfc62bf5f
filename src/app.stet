// The whole game, and what each of the player's commands does to it. This module knows nothing
// about the screen.
import ./attempt { Attempt }
import ./chart { Chart, Direction }
import ./logbook { Flaw, Logbook }
import ./pilot { Hint }
import ./sea { Refusal, Sea }
import ./voyages { Voyage }

pub type Command =
  | go(Direction)
  | confirm
  | undo
  | redo
  | restart
  | hint
  | next_voyage
  | previous_voyage

pub type Notice =
  | refused(Refusal)
  | awaiting_hint
  | hint(Hint)
  | restart_undone
  | restart_redone
  | nothing_to_redo
  | new_best(steps: Size, beaten: Size)

pub type GuidePage = first | second

pub type App {
  // One for each voyage, so that looking at another loses nothing.
  pub readonly attempts: List<Attempt>,
  pub readonly current: Size = 0,
  // The answer to the last command, if the sea doesn't show it.
  pub readonly notice: Notice? = none,
  // Whether she has just taken or redone the current voyage's last step, so that it's news.
  has_just_stepped: Bool = false,
  // Whether the current voyage's warning has been on the screen. Until then it can't be confirmed.
  pub readonly is_warning_seen: Bool = false,
  // Why some play is unsaved, while the question about quitting is up in place of the game.
  pub readonly quit_question: Text? = none,
  // The voyage that's chosen in the list. This is none while the list is closed.
  pub readonly chosen: Size? = none,
  // This is none while the guide is closed.
  pub guide_page: GuidePage? = :first,
}
  // A village is only ever flooded by a warning that has been seen, and just as it showed.
  claim every method {
    @attempts.size == old @attempts.size and every i in 0..@attempts.size {
      if (old @attempts)[i].track.sea.are_doorsteps_dry()
          and not @attempts[i].track.sea.are_doorsteps_dry() {
        old @is_warning_seen
          and i == old @current
          and (old @attempts)[i].warning is some(warning)
          and identical(@attempts[i].track.sea, warning.sea)
      }
    }
  }

  claim @attempts.size == voyages.all.size and @current < @attempts.size
  claim if @chosen is some(chosen) { chosen < @attempts.size }
  claim every i, attempt in @attempts { identical(attempt.start(), first_sea(voyages.all[i])) }

  // A best only ever falls, and only by a win with every doorstep dry.
  claim every method {
    every i in 0..@attempts.size { @attempts[i].has_best_as_good_as((old @attempts)[i]) }
  }

  // No hint is ever up for a position that she has left.
  claim if @notice is some(:hint(hint)) { @attempts.get(@current)?.track.sea == hint.from }

  // A warning ends the news of the step before it.
  claim if @has_just_stepped { @attempts.get(@current)?.warning is none }

  // Seeing one warning doesn't count for any other.
  claim if @is_warning_seen { @attempts.get(@current)?.warning is not none }
  claim every method except [mark_warning_seen] {
    if @is_warning_seen {
      old @is_warning_seen and @current == old @current and identical(@attempts, old @attempts)
    }
  }

  // So nothing floods while the question or the list is up, and afterward the warning has to be
  // seen again.
  claim if @quit_question is not none or @chosen is not none { not @is_warning_seen }

fn first_sea(voyage: Voyage) -> Sea { Sea.new(Chart.new(voyage.plan)) }

pub fn App.new() -> App {
  claim every attempt in result.attempts {
    attempt.track.past.is_empty() and attempt.warning is none
  }

  App { attempts: voyages.all.map(voyage => Attempt.new(first_sea(voyage))) }
}

spec fn App.is_kept_in(self, logbook: Logbook) -> Bool {
  logbook.current == @current
    and logbook.entries.size == @attempts.size
    and every i, attempt in @attempts { attempt.is_kept_in(logbook.entries[i], attempt.start()) }
}

fn no_source() -> ProofOnly<App?> { proof_only(none) }

// The game as a logbook left it. A voyage that has been added since then is at its start.
// `source` lets a proof name the game that the logbook was made from.
pub fn App.from_logbook(logbook: Logbook, source: ProofOnly<App?> = no_source()) -> App {
  // Whatever it holds, no village is flooded, and no water, stone or barge is made or lost.
  claim if succeeds {
    result.attempts.size == voyages.all.size and every i, attempt in result.attempts {
      (i >= logbook.entries.size or attempt.track.sea.are_doorsteps_dry())
        and attempt.warning is none
        and attempt.track.sea.has_same_stock(first_sea(voyages.all[i]))
    }
  }

  claim if succeeds { identical(result.before_shown(), result.attempt().track.sea) }
  claim if source is some(saved) and saved.is_kept_in(logbook) {
    succeeds
      and result.current == saved.current
      and every i, attempt in saved.attempts { result.attempts[i].is_resumed_from(attempt) }
  }

  var attempts = App.new().attempts
  spec fresh = attempts
  if logbook.current >= attempts.size or logbook.entries.size > attempts.size {
    fail Flaw.no_voyage
  }

  for index, entry in logbook.entries {
    invariant every i in index..attempts.size { identical(attempts[i], fresh[i]) }
    invariant every i in 0..index {
      attempts[i].track.sea.are_doorsteps_dry()
        and attempts[i].warning is none
        and attempts[i].track.sea.has_same_stock(fresh[i].track.sea)
        and identical(attempts[i].start(), fresh[i].track.sea)
    }

    invariant if source is some(saved) and saved.is_kept_in(logbook) {
      every i in 0..index { attempts[i].is_resumed_from(saved.attempts[i]) }
    }

    attempts[index] =
      Attempt.from_entry(attempts[index].track.sea, entry, proof_only(source?.attempts.get(index)))
  }

  App { attempts, current: logbook.current, guide_page: none }
}

pub fn App.logbook(self) -> Logbook {
  Logbook { current: @current, entries: @attempts.map(attempt => attempt.entry()) }
}

pub fn App.voyage(self) -> read Voyage { voyages.all[@current] }
pub fn App.attempt(self) -> read Attempt { @attempts[@current] }

// The sea to compare with the one that's shown, for the news and the gauges. They're the same
// unless there's a warning, or a step that has just been taken or redone.
pub fn App.before_shown(self) -> read Sea {
  attempt = @attempt()
  if @has_just_stepped and attempt.track.past.last() is some(step) {
    step.from
  } else {
    attempt.track.sea
  }
}

pub fn App.voyages_won(self) -> Size {
  claim result == @attempts.count(attempt => attempt.best is not none)

  @attempts.count(attempt => attempt.best_steps() is not none)
}

pub fn App.has_unseen_warning(self) -> Bool {
  @attempt().warning is not none and not @is_warning_seen
}

// The view calls this once it has drawn the warning.
pub fn App.mark_warning_seen(edit self) {
  claim identical(@attempts, old @attempts) and @current == old @current
  claim @is_warning_seen
    == (@attempts.get(@current)?.warning is not none and @quit_question is none and @chosen is none)

  @is_warning_seen = @attempt().warning is not none and @quit_question is none and @chosen is none
}

// The position whose hint she has asked for and not yet been given. Another command drops it.
pub fn App.wanted_hint(self) -> Sea? {
  if @notice is some(:awaiting_hint) { @attempt().track.sea } else { none }
}

pub fn App.offer_hint(edit self, take hint: Hint) {
  claim identical(self, App { ..old self, notice: @notice })

  if @wanted_hint() == hint.from { @notice = :hint(hint) }
}

pub fn App.open_list(edit self) {
  claim identical(self, App { ..old self, chosen: old @current, is_warning_seen: false })

  @is_warning_seen = false
  @chosen = @current
}

// Moves this many rows down the list, going round at the ends.
pub fn App.choose(edit self, rows: Int) {
  claim identical(self, App { ..old self, chosen: @chosen })

  if @chosen is some(chosen) { @chosen = (chosen + rows).floor_mod(@attempts.size) }
}

pub fn App.turn_to_chosen(edit self) {
  claim identical(@attempts, old @attempts) and @chosen is none
  claim @current == (old @chosen else old @current)
  claim if old @chosen is not none { identical(@before_shown(), @attempt().track.sea) }

  if @chosen.take() is some(chosen) { @turn_to(chosen) }
}

pub fn App.close_list(edit self) {
  claim identical(self, App { ..old self, chosen: none })

  @chosen = none
}

// Returns true if everything is saved. Otherwise it puts up the question, with the reason.
pub fn App.try_to_quit(edit self, why_unsaved: Text?) -> Bool {
  claim result == (why_unsaved is none)
  claim if not result {
    identical(self, App { ..old self, quit_question: why_unsaved, is_warning_seen: false })
  }

  if why_unsaved is none { return true }
  @is_warning_seen = false
  @quit_question = why_unsaved
  false
}

pub fn App.keep_playing(edit self) {
  claim identical(self, App { ..old self, quit_question: none })

  @quit_question = none
}

// What each command has to do to the attempt on the screen.
spec fn is_obeyed(
  command: Command,
  is_warning_seen: Bool,
  before: Attempt,
  after: Attempt,
) -> Bool {
  is_over = not before.track.sea.are_doorsteps_dry() or before.track.sea.is_every_mill_supplied()
  match (command, before.warning) {
    (:go(direction), some(warning)) if direction != warning.direction => after.is_undone(before)
    (:go(direction), none)
        if not is_over and before.track.sea.places_after(direction) is not none => {
      after.is_one_step_on(before, direction)
    }
    (:confirm, some(warning)) if is_warning_seen => {
      identical(after.track.sea, warning.sea)
        and after.track.continues(before.track, warning.direction)
        and identical(after.set_aside, before.set_aside)
        and after.undone.is_empty()
        and after.warning is none
    }
    (:undo, _) => after.is_undone(before)
    (:redo, _) => after.is_redone(before)
    (:restart, _) => after.is_restarted(before)
    else => identical(after, before)
  }
}

pub fn App.obey(edit self, command: Command) {
  // A village is only ever flooded by confirming the warning on the screen.
  claim @attempts.size == old @attempts.size
  claim every i in 0..@attempts.size {
    if (old @attempts)[i].track.sea.are_doorsteps_dry()
        and not @attempts[i].track.sea.are_doorsteps_dry() {
      command is :confirm
        and i == old @current
        and (old @attempts)[i].warning is some(warning)
        and identical(@attempts[i].track.sea, warning.sea)
    }
  }

  // A command changes no voyage but the current one, and that one only as it should.
  claim every i in 0..@attempts.size {
    i == old @current or identical(@attempts[i], (old @attempts)[i])
  }

  claim if old @current < @attempts.size {
    is_obeyed(command, old @is_warning_seen, (old @attempts)[old @current], @attempts[old @current])
  }

  // Only the commands that turn to another voyage do so, and they go round the list one at a time.
  claim if old @current < @attempts.size {
    @current == match command {
      :next_voyage => if old @current == @attempts.size - 1 { 0 } else { old @current + 1 }
      :previous_voyage => if old @current == 0 { @attempts.size - 1 } else { old @current - 1 }
      else => old @current
    }
  }

  // The screen tells of a step from when it's taken or redone until she moves, undoes or turns
  // away.
  claim identical(
    @before_shown(),
    if command is :undo | :restart | :next_voyage | :previous_voyage {
      @attempt().track.sea
    } else if @attempt().track.past.size > (old self).attempt().track.past.size {
      (old self).attempt().track.sea
    } else if identical(@attempt(), (old self).attempt()) {
      (old self).before_shown()
    } else {
      @attempt().track.sea
    },
  )

  match command {
    :go(direction) => @go(direction)
    :confirm => @confirm()
    :undo => @undo()
    :redo => @redo()
    :restart => @restart()
    :hint => @ask_for_hint()
    :next_voyage => @turn_to((@current + 1) % @attempts.size)
    :previous_voyage => @turn_to((@current - 1).floor_mod(@attempts.size))
  }
}

fn App.go(edit self, direction: Direction) {
  if @attempt().warning is some(warning) {
    // A key that's held down mustn't dismiss the warning that it brought up.
    if direction != warning.direction { @undo() }
    return
  }

  if @attempt().outcome() is not :underway { return @dismiss_notice() }

  edit attempt = @attempts[@current]
  earlier_best = attempt.best_steps()
  attempt.step(direction) catch refusal {
    @notice = :refused(refusal)
    return
  }

  @has_just_stepped = attempt.warning is none
  @notice = if earlier_best is some(beaten) and attempt.best_steps() != beaten {
    :new_best(attempt.steps(), beaten)
  } else {
    none
  }
}

fn App.confirm(edit self) {
  if @attempt().warning is none { return @dismiss_notice() }
  if not @is_warning_seen { return }

  @leave_position()
  @attempts[@current].confirm()
  @has_just_stepped = true
}

fn App.undo(edit self) {
  @leave_position()
  if @attempt().is_just_restarted() { @notice = :restart_undone }
  @attempts[@current].undo()
}

fn App.redo(edit self) {
  move = @attempt().next_redo() else {
    // A warning, a flood or a win keeps its own message.
    if @attempt().warning is none and @attempt().outcome() is :underway {
      @notice = :nothing_to_redo
    }

    return
  }

  @leave_position()
  @attempts[@current].redo()
  match move {
    :step(_) => @has_just_stepped = @attempt().warning is none
    :restart => @notice = :restart_redone
  }
}

fn App.restart(edit self) {
  @leave_position()
  @attempts[@current].restart()
}

fn App.ask_for_hint(edit self) {
  if @attempt().warning is not none { return }
  if @attempt().outcome() is not :underway { return @dismiss_notice() }

  // The search can take most of a second, so a key that's held down mustn't repeat it.
  if @notice is not some(:hint(_)) { @notice = :awaiting_hint }
}

fn App.turn_to(edit self, voyage: Size) {
  require voyage < @attempts.size

  @leave_position()
  @current = voyage
}

// Forgets all that belongs to the position on the screen, before that changes.
fn App.leave_position(edit self) {
  claim identical(self, App {
    ..old self,
    notice: none,
    has_just_stepped: false,
    is_warning_seen: false,
  })

  @notice = none
  @has_just_stepped = false
  @is_warning_seen = false
}

// This is all that a command does when it has nothing to act on. A new best stays up, since the key
// that won may still be held down.
fn App.dismiss_notice(edit self) {
  if @notice is not some(:new_best(_, _)) { @notice = none }
}

// Quitting loses nothing: a logbook's bytes give back the current voyage, and every voyage as it
// stood before any warning or flood.
pub fn survives_quitting(app: App) -> ProofOnly<Bool> {
  proved require every attempt in app.attempts { attempt.start().are_doorsteps_dry() }

  claim succeeds and result

  read_back = logbook.decode(logbook.encode(app.logbook()))
  prove app.is_kept_in(read_back)
  back = App.from_logbook(read_back, proof_only(some(app)))
  proof_only(
    back.current == app.current
      and every i, attempt in app.attempts { back.attempts[i].is_resumed_from(attempt) },
  )
}
