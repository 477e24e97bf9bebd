// Runs a page on the terminal, and saves its work as it goes.
import error
import screen_io { ScreenIo }
import terminal
import extra/term_ui as ui
import extra/tui { Style }

// How long the program has to finish after a signal such as SIGTERM.
const time_to_stop = 5s
const save_interval = 500ms

// `save` is called twice a second and at the end, and should do nothing if nothing has changed.
// While it fails, a warning stays below the page, and only Ctrl-C or a signal can close that.
pub fn run<S, E: Shown>(
  edit state: S,
  show: fn(edit S, edit ui.ViewProvider),
  save: fn(edit S) fails E,
) -> ui.Ending {
  var problem: Text? = none
  options = ui.Options { uses_mouse: false, uses_alt: false }
  (ending, received) = terminal.full_screen(time_to_stop, screen => with ScreenIo = screen.io() {
    loop {
      attempt = ui.run_without_undo(options, (edit provider) => {
        show(edit state, edit provider)
        with ui.View = edit provider {
          if ui.every("save", save_interval) { problem = try_save(edit state, save) }
          if problem is some(reason) { warn(reason) }
        }
      })

      if attempt is :interrupted { return attempt }
      problem = try_save(edit state, save)
      if problem is none { return attempt }
    }
  }) catch e {
    fail error.other("can't use the terminal: {e}")
  }

  // If a signal stopped the program, it exits by that signal once main has returned.
  if received is some(signal) { Signals.exit_with_signal(signal) }
  save(edit state) catch e { fail error.other("your latest work wasn't saved: {e}") }
  ending
}

// Returns why it failed, if it did.
fn try_save<S, E: Shown>(edit state: S, save: fn(edit S) fails E) -> Text? {
  save(edit state) catch e { return "{e}" }
  none
}

fn warn(reason: Str) {
  ui.text("Not saved: {reason}. Still trying. Ctrl-C leaves without it.", style: Style {
    color: :red,
    reverse: true,
  })
}
