// custody FILE
//
// Shows the tree of rooms and what's in them until the user quits.
import cli
import io
import screen_io { ScreenIo }
import system
import terminal
import zone
import extra/term_ui as ui
import ./app { App }
import ./file_format
import ./keyboard { Input, Keyboard, Keys }
import ./record { Login }
import ./store { Store }
import ./view

// There's one way to change the file, and one to write it again, whatever commands are added.
claim never uses files except [files.read, Store.save, Store.write_again]
claim never uses Store.save except [App.commit]
claim never uses Store.write_again except [App.write_again]

// Tracks tagged assets in cases, carts and rooms, and keeps them in FILE.
data Options { file: cli.File }

Options is cli.Cli { file as "FILE" }

// How long the program has to finish after a signal such as SIGTERM.
const time_to_stop = 5s

// Takes over the terminal, runs the view until it ends, and then puts the terminal back.
fn run_on_screen(edit app: App) -> ui.Ending {
  (ending, received) = terminal.full_screen(time_to_stop, screen => with ScreenIo = screen.io() {
    with Input = Keys.new(), ScreenIo = Keyboard {} {
      ui.run(edit app, (edit draft, edit provider) => with ui.View = edit provider {
        view.show(edit draft)
      })
    }
  })

  // If a signal stopped the program, it exits by that signal once main has returned.
  if received is some(signal) { Signals.exit_with_signal(signal) }
  ending
}

fn login_name() -> Login {
  for setting in [Env.get("USER"), Env.get("LOGNAME")] {
    if setting is some(name) and Login.of("{name}") is some(login) { return login }
  }

  "unknown"
}

fn main() -> u8 {
  options = cli.read<Options>("custody") catch e { return cli.report(e) }
  local = some(zone.local(system.time_zone())) catch _ { none }
  var app = App.open(options.file.path(), login_name(), local) catch e {
    return match e {
      io.Error(problem) => io.report(1, "custody: can't read the inventory: {problem}")
      file_format.Invalid(problem) => io.report(
        1,
        "custody: that isn't a valid inventory: {system.unquoted_line(problem.reason)}",
      )
    }
  }

  ending = run_on_screen(edit app) catch e {
    return io.report(1, "custody: can't use the terminal: {e}")
  }

  match ending {
    :quit => 0
    :interrupted => 130  // as a shell reports Ctrl-C
  }
}
