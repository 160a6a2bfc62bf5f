// These tests run the real main several times on one simulated machine, as a player would.
import file_details
import io
import extra/tui
import server/scenarios {
  HostProcess, main_host, read_file_bytes, remove_file, start_command, wait, write_file,
}
import ./helpers { shortest_win, words_of }
import ./main

with scenarios

const usual_logbook = "/home/ann/.local/state/wading/logbook"
const guide_title = "THE GIANT GOES WADING"

fn on_a_machine(settings: [Str] = ["HOME=/home/ann"], scene: fn()) {
  scenarios.run(main.main, autostart: false, settings: settings, scene: scene)
}

fn launch(arguments: Str = "") -> HostProcess {
  game = start_command(arguments, has_terminal: true)
  wait(100ms)
  game
}

// The screen a moment after these keys, with one space between its words.
fn press(game: HostProcess, keys: Str = "") -> Text {
  game.type_text(keys)
  wait(100ms)
  var pane = tui.Pane.new(80, 24, 0)
  _ = pane.push(game.terminal_output().bytes)
  words_of(pane.frame(0).text())
}

fn expect_to_show(game: HostProcess, keys: Str, phrases: [Str]) {
  screen = press(game, keys)
  for phrase in phrases { expect screen.contains(phrase) }
}

fn new_game(arguments: Str = "") -> HostProcess {
  game = launch(arguments)
  expect_to_show(game, "", [guide_title])
  expect_to_show(game, "\r", ["1. Wet Ankles Steps 0 (par 14) Voyages 0/10"])
  game
}

fn quit(game: HostProcess, keys: Str = "") {
  game.type_text(keys + "q")
  expect game.wait_for_exit(1s) == 0
}

fn saved_bytes() -> List<u8> {
  read_file_bytes(usual_logbook) else panic("nothing was saved")
}

fn expect_refusal(path: Str, reason: Str, arguments: Str = "") {
  before = read_file_bytes(path)
  game = launch(arguments)
  expect game.exit_code() == 1 and read_file_bytes(path) == before
  expect game.terminal_output().trim() == "wading: can't open the logbook {path}: {reason}"
}

test "the first voyage goes as README.md says" {
  on_a_machine(() => {
    game = new_game()
    expect_to_show(game, "ddd", [
      "That step would flood Eelwick, as you can see.",
      "It hasn't happened yet. Take the step anyway?",
    ])

    expect_to_show(game, "nr" + shortest_win, [
      "Steps 14 (par 14, best 14)",
      "Delivered, and every doorstep is dry! No giant could do it in fewer steps.",
    ])

    expect_to_show(game, "\r", ["2. The Ferry"])
    quit(game)
  })
}

test "a best outlasts longer wins, undo and quitting" {
  on_a_machine(() => {
    game = new_game()
    expect_to_show(game, "ad" + shortest_win, ["best 16", "Voyages 1/10"])
    expect_to_show(game, "r", ["Steps 0 ", "best 16", "Voyages 1/10"])
    expect_to_show(game, shortest_win, ["14 beats 16"])
    expect_to_show(game, "radad" + shortest_win, ["Delivered", "Steps 18 ", "best 14"])
    quit(game, "u")
    expect_to_show(launch(), "", ["Steps 17 ", "best 14", "Voyages 1/10"])
  })
}

test "the next start opens where she left off, water and undo included" {
  on_a_machine(() => {
    quit(new_game(), ">>>ddsssdddww")
    game = launch()
    expect_to_show(game, "", [
      "4. The Drowned Ford Steps 10 ",
      "Dab Water 7540 barrels",
      "-1.4 in",
      "Salt Pan 400 barrels",
      "+1.0 in",
    ])

    expect_to_show(game, "uuu", [
      "Steps 7 ",
      "Dab Water 7940 barrels",
      "+1.0 in",
      "Salt Pan 0 barrels",
    ])
  })
}

test "what she has redone is saved, and what's waiting to be redone isn't" {
  on_a_machine(() => {
    first = new_game()
    for keys in ["wddd", "uuu", "x"] { _ = press(first, keys) }
    quit(first)

    game = launch()
    expect_to_show(game, "", ["Steps 2 "])
    expect_to_show(game, "x", ["Steps 2 ", "Nothing to redo."])
    expect_to_show(game, "uu", ["Steps 0 "])
  })
}

test "a gauge only says up after a step or at a warning, and not in a new sitting" {
  on_a_machine(() => {
    first = new_game()
    expect_to_show(first, "wdddu", ["Steps 3 ", "+0.3 in"])
    expect not press(first).contains(" up ")
    expect_to_show(first, "w", ["never to tread on a village"])
    expect not press(first).contains(" up ")
    expect_to_show(first, "x", ["+0.6 in up 0.3"])
    quit(first)

    game = launch()
    expect press(game).contains("+0.6 in") and not press(game).contains(" up ")
    expect_to_show(game, "rddd", ["That step would flood", "up 0.8"])
    expect_to_show(game, "n", ["Steps 2 ", "+0.3 in"])
    expect not press(game).contains(" up ")
  })
}

test "an earlier sitting's play can be undone and redone, restarts included" {
  on_a_machine(() => {
    quit(new_game(), "wdddrdd")
    second = launch()
    expect_to_show(second, "uuuu", ["Steps 3 "])
    expect_to_show(second, "xx", ["Steps 0 ", "The restart is redone."])
    quit(second)
    expect_to_show(launch(), "u", ["Steps 4 ", "+0.6 in", "The restart is undone."])
  })
}

test "a kill, a closed terminal or a power cut loses nothing from a second before" {
  on_a_machine(() => {
    first = new_game()
    first.type_text("wdddrdd")
    wait(1s)
    match each("kill", "hang up", "power") {
      "kill" => first.signal(:kill)
      "hang up" => first.signal(:hup)
      else => main_host().power_loss()
    }

    wait(100ms)
    game = launch()
    expect_to_show(game, "", ["Steps 2 ", "+0.3 in"])
    expect_to_show(game, "uu", ["Steps 0 "])
    expect_to_show(game, "u", ["Steps 4 ", "+0.6 in"])
  })
}

test "neither a warning nor a flood comes back" {
  on_a_machine(() => {
    first = new_game()
    _ = press(first, "ddd")
    wait(1s)
    if each(false, true) { expect_to_show(first, "y", ["Eelwick is flooded"]) }
    first.type_text("\x03")
    expect first.wait_for_exit(1s) == 130

    game = launch()
    screen = press(game)
    expect screen.contains("Steps 2 ") and screen.contains("+0.3 in")
    expect not screen.contains("flood")
    wait(1s)
    expect press(game, "y").contains("Steps 2 ") and not press(game).contains("flood")
  })
}

test "Ctrl-C keeps the steps that arrive with it" {
  on_a_machine(() => {
    game = new_game()
    game.type_text("wddd\x03\x03")
    expect game.wait_for_exit(1s) == 130
    expect_to_show(launch(), "", ["Steps 4 "])
  })
}

test "a hint comes when it's ready, even behind the list, but not once she has moved on" {
  on_a_machine(() => {
    game = new_game()
    expect_to_show(game, each("h", "hhh", "hll", "hwhuh"), ["She could finish in 14 steps."])
    expect_to_show(game, "wh", ["She could finish in 13 steps."])
    expect_to_show(game, "yh", ["She could finish in 13 steps."])
    expect not press(game, "uhd").contains("A gull")
    wait(5s)
    expect not press(game).contains("A gull")
  })
}

test "a hint that's found behind the guide is there when that's closed" {
  on_a_machine(() => {
    game = new_game()
    expect_to_show(game, "<", ["10. The Promise"])
    expect_to_show(game, "h?", [guide_title])
    wait(5s)
    expect_to_show(game, "\r", ["She could finish in 42 steps."])
  })
}

test "an arrow that arrives in two pieces never steps the wrong way" {
  gap = each(100ms, 500ms)
  (front, back) = each(("\x1b[", ""), ("\x1b", "["), ("\x1bO", ""), ("\x1b", "O"))
  on_a_machine(() => {
    game = new_game()
    expect_to_show(game, "wdu", ["Steps 1 ", "x redo"])
    game.type_text(front)
    wait(gap)
    screen = press(game, back + each("D", "A"))
    expect screen.contains("Steps 1 ") and screen.contains("x redo")
    expect_to_show(game, "D", ["Steps 2 "])
  })
}

test "an arrow has one second to arrive, and after that a capital is a capital" {
  (gap, steps) = each((990ms, "Steps 0 "), (1100ms, "Steps 1 "))
  on_a_machine(() => {
    game = new_game()
    game.type_text("\x1b[")
    wait(gap)
    expect_to_show(game, "D", [steps])
  })
}

test "only arrows are guarded, so an F3 that arrives in pieces counts as R" {
  on_a_machine(() => {
    game = new_game()
    expect_to_show(game, "wd", ["Steps 2 "])
    game.type_text("\x1bO")
    wait(100ms)
    expect_to_show(game, "R", ["Steps 0 "])
    expect_to_show(game, "u", ["Steps 2 ", "The restart is undone."])
  })
}

test "the guide opens by itself until it has once been closed" {
  on_a_machine(() => {
    quit(launch())
    expect read_file_bytes(usual_logbook) is none
    quit(new_game())
    expect_to_show(launch(), "", ["1. Wet Ankles"])
  })
}

test "the logbook goes where --logbook or XDG_STATE_HOME says, in folders that are made" {
  (arguments, path) = each(("", "/state/wading/logbook"), ("--logbook /a/b/bo", "/a/b/bo"))
  on_a_machine(["HOME=/home/ann", "XDG_STATE_HOME=/state"], () => {
    quit(new_game(arguments), "dd")
    expect read_file_bytes(path) is not none and read_file_bytes(usual_logbook) is none
    expect_to_show(launch(arguments), "", ["Steps 2 "])
  })
}

test "LOCALAPPDATA counts on any system, and a relative XDG_STATE_HOME is used as given" {
  (state_home, path) =
    each(("OTHER=", "/apps/wading/logbook"), ("XDG_STATE_HOME=here", "here/wading/logbook"))

  on_a_machine(["HOME=/home/ann", "LOCALAPPDATA=/apps", state_home], () => {
    quit(new_game(), "dd")
    expect read_file_bytes(path) is not none and read_file_bytes(usual_logbook) is none
  })
}

test "a second game on a logbook is refused, but one on another logbook plays beside the first" {
  on_a_machine(() => {
    first = new_game()
    _ = press(first, "dd")
    expect_refusal(usual_logbook, "another game is using it")

    other = new_game("--logbook other")
    first.type_text("w")
    other.type_text("d")
    quit(first)
    quit(other)
    expect_to_show(launch(), "", ["Steps 3 "])
    expect_to_show(launch("--logbook other"), "", ["Steps 1 "])
  })
}

test "of several games that start at once, just one plays" {
  on_a_machine(() => {
    games = List.filled_by(3, _ => start_command("", has_terminal: true))
    wait(1s)
    expect games.count(game => game.exit_code() == 1) == 2
    expect games.count(game => game.exit_code() is none) == 1
  })
}

test "a logbook that's cut short, empty or some other file is refused, and left as it was" {
  on_a_machine(() => {
    quit(new_game(), "dd")
    whole = saved_bytes()
    for (contents, reason) in [
      (whole[..whole.size / 2], "it's cut short or damaged"),
      ("".bytes, "it's empty"),
      ("hello".bytes, "it isn't a logbook"),
    ] {
      write_file(usual_logbook, contents)
      expect_refusal(usual_logbook, reason)
    }
  })
}

fn set_books_mode(mode: Int) {
  main_host().run_function(() => {
    io.make_folders("books") catch e { panic("{e}") }
    file_details.chmod("books", mode) catch e { panic("{e}") }
  })
}

test "the game doesn't start if the logbook's folder can't be looked into" {
  on_a_machine(() => {
    if each(false, true) { quit(new_game("--logbook books/ann"), "dd") }
    set_books_mode(0)
    expect_refusal("books/ann", "access is denied", "--logbook books/ann")
  })
}

test "play goes on in a folder that can't be written, and is saved once it can be" {
  on_a_machine(() => {
    set_books_mode(0o555)
    game = new_game("--logbook books/ann")
    expect_to_show(game, "d", ["Steps 1 ", "Not saved"])
    expect_to_show(game, "q", ["Quit?", "books/ann", "access is denied"])
    expect_to_show(game, "n", ["Steps 1 ", "Not saved"])

    // The game tries again at a change, on q and on Ctrl-C.
    set_books_mode(0o755)
    (keys, steps) = each(("d", 2), ("q", 1), ("\x03", 1))
    if keys == "d" { expect not press(game, "d").contains("Not saved") }
    game.type_text(if keys == "d" { "q" } else { keys })
    expect game.wait_for_exit(1s) == if keys == "\x03" { 130 } else { 0 }
    expect_to_show(launch("--logbook books/ann"), "", ["Steps {steps} "])
  })
}

test "y at the question quits, after one more try" {
  on_a_machine(() => {
    game = new_game()
    main_host().set_disk_fault(each(:full, :error))
    expect_to_show(game, "ddq", ["Quit?", "Not saved: "])
    main_host().set_disk_fault(:ok)
    game.type_text("y")
    expect game.wait_for_exit(1s) == 0
    expect_to_show(launch(), "", ["Steps 2 "])
  })
}

test "q doesn't ask if saves fail but there's no play to lose" {
  on_a_machine(() => {
    set_books_mode(0o555)
    quit(new_game("--logbook books/ann"), each("", "du", "h"))
  })
}

test "q doesn't ask if saves fail but the logbook already has her play" {
  on_a_machine(() => {
    quit(new_game("--logbook books/ann"), "dd")
    game = launch("--logbook books/ann")
    set_books_mode(0o555)
    for key in ["u", "x"] { expect_to_show(game, key, ["Not saved"]) }
    quit(game)
  })
}

test "q asks if an older copy has been put over the logbook, and leaves the copy alone" {
  on_a_machine(() => {
    quit(new_game())
    older = saved_bytes()

    // Keys that arrive together are saved together, so the copy may be just one save old.
    game = launch()
    for keys in shortest_win.bytes.chunks(each(1, 14)) { _ = press(game, keys.utf8_lossy()) }
    wait(1s)
    write_file(usual_logbook, older)

    question = ["Quit?", "something else has written to it"]
    expect_to_show(game, "q", question)
    expect_to_show(game, "n", ["Delivered", "Steps 14 ", "Not saved"])
    expect_to_show(game, "uxq", question)
    game.type_text("y")
    expect game.wait_for_exit(1s) == 0 and saved_bytes() == older
  })
}

test "q and Ctrl-C write a logbook again if it has been removed" {
  on_a_machine(() => {
    game = new_game()
    game.type_text(shortest_win)
    wait(1s)
    remove_file(usual_logbook)
    (key, status) = each(("q", 0), ("\x03", 130))
    game.type_text(key)
    expect game.wait_for_exit(1s) == status
    expect_to_show(launch(), "", ["Steps 14 ", "best 14", "Voyages 1/10"])
  })
}

test "q asks if a logbook that has been removed can't be written again" {
  on_a_machine(() => {
    game = new_game("--logbook books/ann")
    _ = press(game, shortest_win)
    remove_file("books/ann")
    set_books_mode(0o555)
    expect_to_show(game, "q", ["Quit?", "access is denied"])
  })
}

// What may happen in a sitting, by her hand or behind her back.
type Happening = plays | undoes_and_redoes | restored | overwritten | removed | disk_fills

test "whatever happens to the logbook, q asks, or the next start gives back all her play" {
  set_time_limit(120s)
  run_as_written()  // The shorter tests above try this code with damaged inputs.
  happenings = List.filled_by(3, _ => each(Happening.all))
  on_a_machine(() => {
    game = new_game()
    backup = saved_bytes()
    _ = press(game, "d")

    var is_replaced = false
    for happening in happenings {
      match happening {
        :plays => _ = press(game, "r" + shortest_win)
        :undoes_and_redoes => for key in ["u", "x"] { _ = press(game, key) }
        :restored => write_file(usual_logbook, backup)
        :overwritten => write_file(usual_logbook, "hello")
        :removed => remove_file(usual_logbook)
        :disk_fills => scenarios.set_disk_fault(:full, optional: true)  // No save need follow.
      }

      is_replaced =
        happening is :restored | :overwritten or (is_replaced and happening is not :removed)
    }

    // The list has the current voyage, and each voyage's best and steps.
    played = press(game, "l").replace(" Not saved", "")
    if press(game, "q").contains("Quit?") {
      expect is_replaced or happenings.has(:disk_fills)
    } else {
      expect game.wait_for_exit(1s) == 0
      main_host().set_disk_fault(:ok)
      expect press(launch(), "l") == played
    }
  })
}

test "whatever fails during play, the logbook opens at a position that she was in" {
  on_a_machine(() => {
    quit(new_game(), shortest_win + "r")
    simulate(() => {
      game = launch()
      for key in ["d", "d", "\x03"] { _ = press(game, key) }
      _ = game.wait_for_exit(1m)
    })

    screen = press(launch())
    expect screen.contains("best 14")
    expect ["Steps 0 ", "Steps 1 ", "Steps 2 "].any(steps => screen.contains(steps))
  })
}
