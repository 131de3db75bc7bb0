// These tests run the real main on a simulated machine. Time is simulated, so waiting takes no
// time.
import tasks
import extra/tui
import ./sample_plans { coach_with, order }
import ./styles { Style }
import server/scenarios {
  HostProcess, becomes_true, read_file_bytes, run_command, start_command, write_file,
}

const save_path = "game/season"

fn screen(game: HostProcess) -> Text {
  var pane = tui.Pane.new(80, 24, 0)
  _ = pane.push(game.terminal_output().bytes)
  pane.frame(0).text()
}

// Types the keys, and waits for the screen to show the text.
fn press(game: HostProcess, keys: Str, expected: Str) {
  game.type_text(keys)
  expect becomes_true(1s, () => screen(game).contains(expected))
}

fn start_game() -> HostProcess { start_command("--data game --seed 5", has_terminal: true) }

test "a season resumes on the same screen, however the program ended" with scenarios {
  set_time_limit(120s)
  scenarios.run(main, autostart: false, () => {
    first = start_game()
    press(first, "\rknnnc", "weighed")
    _ = tasks.sleep(200ms)
    before = screen(first)
    match each("quit", "interrupt", "hang up", "kill") {
      "quit" => {
        first.type_text("q")
        expect first.wait_for_exit(1s) == 0
      }
      "interrupt" => {
        first.type_text("\x03")
        expect first.wait_for_exit(1s) == 130
      }
      "hang up" => first.signal(:hup)
      else => {
        _ = tasks.sleep(save_interval + 100ms)
        first.signal(:kill)
      }
    }

    _ = tasks.sleep(1s)
    second = start_game()
    expect becomes_true(1s, () => screen(second) == before)
  })
}

test "a match that was running resumes paused" with scenarios {
  scenarios.run(main, autostart: false, () => {
    first = start_game()
    press(first, "\rk", "Speed 2x")
    first.type_text("q")
    expect first.wait_for_exit(1s) == 0
    press(start_game(), "", "Paused")
  })
}

test "a second run on the same season is turned away" with scenarios {
  scenarios.run(main, autostart: false, () => {
    press(start_game(), "\r", "Round 1")
    second = run_command("--data game")
    expect second.exit_code == 1 and second.stderr.contains("already open")
  })
}

test "a file that isn't a season is left alone" with scenarios {
  scenarios.run(main, autostart: false, () => {
    write_file(save_path, "shopping list")
    game = start_game()
    expect game.wait_for_exit(1s) == 1 and read_file_bytes(save_path) == "shopping list".bytes
  })
}

test "a full disk is reported, and the last save survives it" with scenarios {
  scenarios.run(main, autostart: false, () => {
    game = start_game()
    press(game, "\r", "Round 1")
    _ = tasks.sleep(save_interval + 100ms)
    saved = read_file_bytes(save_path) else panic("it saves by itself")

    scenarios.main_host().edit_disk(disk => { disk.free_bytes = 0 })
    press(game, "t", "WITH THE BALL")
    expect becomes_true(save_interval + 1s, () => screen(game).contains("Not saved"))
    game.type_text("q")
    expect game.wait_for_exit(1s) == 1 and read_file_bytes(save_path) == saved
  })
}

test "whatever fails while it opens or saves, the season is the old one or the new" with scenarios {
  set_time_limit(120s)
  scenarios.run(main, autostart: false, () => {
    var before = App.new(5)
    before.press(:enter)
    var after = copy before
    after.press(:char('t'))
    first = start_game()
    first.type_text("\rq")
    expect first.wait_for_exit(1s) == 0

    exit_code = simulate(() => {
      game = start_game()
      game.type_text("tq")
      game.wait_for_exit(1h)
    })

    found = save.decode(read_file_bytes(save_path) else [])
    expect found == after or (found == before and exit_code != 0)
    press(start_game(), "l", "Round 1")
  })
}

test "it says so if there's no terminal" with scenarios {
  scenarios.run(main, autostart: false, () => {
    result = run_command("--data game")
    expect result.exit_code == 1 and result.stderr.contains("can't use the terminal")
  })
}

test "with no --data, the season is under XDG_DATA_HOME, and nothing is under HOME" with scenarios {
  scenarios.run(main, autostart: false, () => {
    write_file("/home/fan/letter", "Dear board")
    game = start_command("XDG_DATA_HOME=/saves HOME=/home/fan --seed 3", has_terminal: true)
    game.type_text("\rq")
    expect game.wait_for_exit(1s) == 0
    expect save.decode(read_file_bytes("/saves/touchline/season") else []) is some(:coaching(_))

    paths = scenarios.main_host().edit_disk(disk => disk.files.keys() + disk.folders.keys())
    expect paths.filter(path => path.contains("home/fan/")) == ["/home/fan/letter"]
  })
}

test "it exits with 2 if there's nowhere to save, or the seed isn't a number" with scenarios {
  scenarios.run(main, autostart: false, () => {
    (arguments, message) = each(
      ("", "HOME: it isn't set, so say where to save with --data"),
      ("--seed abc", "--seed has to be an integer"),
    )
    result = run_command(arguments)
    expect result.exit_code == 2 and result.stderr.contains(message)
  })
}

fn saved_app() -> App {
  save.decode(read_file_bytes(save_path) else []) else panic("there's a save")
}

// An older release wrote this, from seed 126 as Cinder Vale, just as Ashini struck a miss from near
// the corner. It had aimed the ball through the middle of the goal.
const shot_in_the_air: [u8] = embed "shot_in_the_air.season"

// How far from the middle of the goal the saved match's shot is going to cross the line.
fn saved_crossing() -> F64 {
  :coaching(career) = saved_app() else panic("a club was chosen")
  game = career.season.live else panic("a match is on")
  :shot(shot) = game.play else panic("the shot is on its way")
  share = (52.5 - game.ball.x.abs()) / (shot.target.x.abs() - game.ball.x.abs())
  game.ball.mix(shot.target, share).y.abs()
}

test "a miss that an older release saved on its way into the goal goes wide" with scenarios {
  scenarios.run(main, autostart: false, () => {
    write_file(save_path, shot_in_the_air)
    expect saved_crossing() < 3.66

    // One tick is played.
    game = start_game()
    game.type_text(" ")
    _ = tasks.sleep(150ms)
    game.type_text("q")
    expect game.wait_for_exit(1s) == 0 and saved_crossing() > 3.66
    press(start_game(), " ", "Ashini shoots wide")
  })
}

test "a seed counts after a run that quit before choosing a club" with scenarios {
  scenarios.run(main, autostart: false, () => {
    first = start_command("--data game", has_terminal: true)
    first.type_text("q")
    expect first.wait_for_exit(1s) == 0

    second = start_game()
    second.type_text("\rq")
    expect second.wait_for_exit(1s) == 0
    var wanted = App.new(5)
    wanted.press(:enter)
    is_from_seed = saved_app() == wanted
    expect is_from_seed
  })
}

test "whatever the last run left, a seed makes the next season and replaces none" with scenarios {
  set_time_limit(120s)
  scenarios.run(main, autostart: false, () => {
    first = start_command("--data game --seed 4", has_terminal: true)
    first.type_text(each("", "\x1b[B", "\r", "\rN", "\rNy", "\rNy\r") + "q")
    expect first.wait_for_exit(1s) == 0
    left = saved_app()

    seed: u64? = each(some(u64(5)), none)
    option = if seed is some(number) { " --seed {number}" } else { "" }
    second = start_command("--data game{option}", has_terminal: true)
    second.type_text("q")
    expect second.wait_for_exit(1s) == 0

    is_right = match (left, seed) {
      (:choosing(_, club), some(number)) => saved_app() == :choosing(number, club)
      (:moving_on(_, club, book), some(number)) => saved_app() == :moving_on(number, club, book)
      else => saved_app() == left
    }

    expect is_right
  })
}

test "a terminal that shrinks holds the match up, and q or Ctrl-C still saves it" with scenarios {
  scenarios.run(main, autostart: false, () => {
    game = start_game()
    game.type_text("\rk")
    _ = tasks.sleep(1050ms)
    game.resize(79, 24)
    _ = tasks.sleep(5s)
    game.type_text(" nxy\x1a")
    _ = tasks.sleep(1s)

    // Ctrl-Z would have gone back to the shell's screen.
    expect not game.terminal_output().contains("\x1b[?1049l")

    (key, exit_code) = each(("q", 0), ("\x03", 130))
    game.type_text(key)
    expect game.wait_for_exit(1s) == exit_code
    :coaching(career) = saved_app() else panic("a club was chosen")
    expect career.season.live?.tick == 10 and career.playback.is_paused and career.question is none
  })
}

test "the playbook comes with me to a new season, even if I quit at the list of clubs"
    with scenarios {
  scenarios.run(main, autostart: false, () => {
    user = coach_with(3, [order(60, :behind, "Chase")])
    book = user.career().season.playbook
    write_file(save_path, save.encode(user.app))

    first = start_game()
    press(first, "Ny", "Whose coach")
    first.type_text("q")
    expect first.wait_for_exit(1s) == 0

    second = start_command("--data game{each("", " --seed 5")}", has_terminal: true)
    second.type_text("\x1b[A".repeat(3) + "\rq")
    expect second.wait_for_exit(1s) == 0
    :coaching(career) = saved_app() else panic("a club was chosen")
    expect career.season.user == 7 and career.season.playbook == book
    expect career.season.tactic() == Style.two_banks.tactic()
  })
}
