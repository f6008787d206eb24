// themes COMMENTS
//
// Sorts excerpts from the comments on a proposal into themes.
import cli
import io
import screen_io { ScreenIo }
import terminal
import extra/term_ui as ui
import ./app { App }
import ./responses
import ./study { Study }
import ./view

// Sorts excerpts from the comments on a proposal into themes.
data Options {
  comments: cli.File,  // a CSV file with the columns id, respondent and text
}

Options is cli.Cli { comments as "COMMENTS" }

// How long the program has to finish after a signal such as SIGTERM.
const time_to_stop = 5s

// Takes over the terminal, runs the view until it ends, and then puts the terminal back.
fn run_on_screen(edit app: App) -> ui.Ending {
  (ending, received) = terminal.full_screen(time_to_stop, screen => with ScreenIo = screen.io() {
    ui.run(edit app, (edit draft, edit provider) => with ui.View = edit provider {
      view.show(edit draft)
    })
  })

  // If a signal stopped the program, it exits by that signal once main has returned.
  if received is some(signal) { Signals.exit_with_signal(signal) }
  ending
}

fn main() -> u8 {
  options = cli.read<Options>("themes") catch e { return cli.report(e) }
  received = responses.from_csv(io.read_text(options.comments.path())) catch e {
    return io.report(1, "themes: can't read the comments: {e}")
  }

  var app = App.new(Study.new(received))
  ending = run_on_screen(edit app) catch e {
    return io.report(1, "themes: can't use the terminal: {e}")
  }

  match ending {
    :quit => 0
    :interrupted => 130  // as a shell reports Ctrl-C
  }
}
