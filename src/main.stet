// touchline [--data FOLDER]
//
// Coach a soccer club for a season, on a pitch that fills the terminal. The season is saved as it
// goes, and the next run carries on from there.
import cli
import io
import screen_io { ScreenIo }
import settings
import terminal
import extra/term_ui as ui
import ./app { App }
import ./save
import ./view

// Nothing is saved until this run has the folder to itself, and has read the season that's there or
// found that there's none. So a save that can't be read is never written over.
claim before save.store(_, _, _) { io.lock returned _ and save.load returned _ }
claim never uses files except [io.make_folders, io.lock, save.load, save.store]

// Coach a soccer club for a season.
data Options {
  data: cli.File?,  // keep the season in this folder, and not in ~/.local/share/touchline
  seed: u64?,       // if there's no saved season, make the new one from this number
}

Options is cli.Cli { data as "--data FOLDER" }

// How long the program has to finish after a signal such as SIGTERM.
const time_to_stop = 5s
const save_interval = 3s

type Failure { message: LogLine }

// `last_saved` is what the file is known to hold, and `warning` says why the latest save failed.
type State { app: App, last_saved: List<u8> = [], warning: Text? = none }

fn data_folder(options: Options) -> Path {
  options.data?.path()
    else settings.path("XDG_DATA_HOME/touchline")
    else settings.path("HOME/.local/share/touchline")
    else fail settings.invalid("HOME", "it isn't set, so say where to save with --data")
}

// Two runs on one folder would each save over the other's season.
fn claim_folder(folder: Path) -> io.Lock {
  {
    io.make_folders(folder)
    io.lock("{folder}/", 0s)
  } catch e {
    if e.reason is :busy {
      fail Failure { message: "this season is already open in another terminal" }
    }

    fail Failure { message: "can't use the folder for saves: {e}" }
  }
}

fn resume_or_begin(path: Path, seed: u64?) -> App {
  saved = save.load(path) catch e {
    fail Failure {
      message: match e {
        io.Error(problem) => "can't read the saved season: {problem}"
        save.Damaged(_) =>
          "{path.display()} is damaged, or isn't a season. Move it away to start a new one"
      },
    }
  }

  var app = saved else App.new(seed else Random.bytes(8).load_le64(0))

  // A run that stopped at the list of clubs left a save, but no season.
  if seed is some(given) and edit app is :choosing(next_seed, _) | :moving_on(next_seed, _, _) {
    next_seed = given
  }

  app.mend_old_save()
  app.pause()
  app
}

// The game goes on after a failure, and the save is tried again.
fn autosave(path: Path, edit state: State) {
  if ui.every("save", save_interval) {
    state.warning = none
    save.store(path, state.app, edit state.last_saved) catch e { state.warning = "Not saved: {e}" }
  }
}

fn run(options: Options) -> ui.Ending {
  folder = data_folder(options)
  _lock = claim_folder(folder)
  path: Path = "{folder}/season"
  var state = State { app: resume_or_begin(path, options.seed) }

  (ending, received) = terminal.full_screen(time_to_stop, screen => with ScreenIo = screen.io() {
    ui_options = ui.Options { uses_mouse: false, uses_alt: false }
    ui.run(edit state, ui_options, (edit draft, edit provider) => with ui.View = edit provider {
      autosave(path, edit draft)
      view.show(edit draft.app, draft.warning)
    })
  }) catch e {
    fail Failure { message: "can't use the terminal: {e}" }
  }

  // This takes effect when main returns.
  if received is some(signal) { Signals.exit_with_signal(signal) }

  save.store(path, state.app, edit state.last_saved) catch e {
    fail Failure { message: "can't save the season: {e}" }
  }

  ending
}

fn main() -> u8 {
  options = cli.read<Options>("touchline") catch e { return cli.report(e) }
  ending = run(options) catch e {
    return match e {
      Failure(failure) => io.report(1, "touchline: {failure.message}")
      settings.Invalid(setting) => io.report(2, "touchline: {setting}")
    }
  }

  match ending {
    :quit => 0
    :interrupted => 130  // as a shell reports Ctrl-C
  }
}
