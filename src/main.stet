// themes COMMENTS FOLDER
//
// Sorts excerpts from the comments on a proposal into themes. The work is saved in FOLDER as it
// changes, and carries on from there the next time.
import cli
import io
import screen_io { ScreenIo }
import terminal
import extra/term_ui as ui
import ./app { App }
import ./responses
import ./saved_work
import ./view
import ./workspace { Failure }

// Sorts excerpts from the comments on a proposal into themes. Press ? inside for the keys.
data Options {
  comments: cli.File,  // a CSV file with the columns id, respondent and text
  folder: cli.File,    // where the work and the report are saved
  drop_changed: Bool,  // unfile the excerpts that no longer match the comments
}

Options is cli.Cli { comments as "COMMENTS", folder as "FOLDER" }

// How long the program has to finish after a signal such as SIGTERM.
const time_to_stop = 5s
const save_delay = 250ms

// Only these use files, and only `save_changes` marks the work as saved.
claim never uses files except [
  io.read_text,
  workspace.reserve,
  workspace.load,
  workspace.save_report,
  save_changes,
]

claim never uses App.mark_saved except [save_changes]

fn save_changes(folder: Path, edit app: App) {
  claim if old app.has_unsaved_work and not app.has_unsaved_work {
    any workspace.save_work(_, saved) returned _ { identical(saved, app.study) }
  }

  claim if succeeds { not app.has_unsaved_work }

  if not app.has_unsaved_work { return }

  workspace.save_work(folder, app.study)
  app.mark_saved()
}

// The part of the view that writes files. A save that fails is tried again until it works.
fn handle_saving(folder: Path, edit app: App) {
  if app.has_unsaved_work and ui.every("save", save_delay) {
    save_changes(folder, edit app) catch e { app.save_problem = "Your work isn't saved: {e}" }
  }

  if ui.is_pressed(:char('p'), help: "save report") {
    app.notice = "Saved the report as {workspace.save_report(folder, app.study)}" catch e {
      "The report wasn't saved: {e}"
    }
  }
}

// Takes over the terminal, runs the view until it ends, and then puts the terminal back.
fn run_on_screen(folder: Path, edit app: App) -> ui.Ending {
  // Esc and a quick second key are two keys here, since nothing uses Alt.
  options = ui.Options { uses_alt: false }
  (ending, received) = terminal.full_screen(time_to_stop, screen => with ScreenIo = screen.io() {
    ui.run(edit app, options, (edit draft, edit provider) => with ui.View = edit provider {
      view.show(edit draft)
      handle_saving(folder, edit draft)
    })
  })

  // If a signal stopped the program, it exits by that signal once main has returned.
  if received is some(signal) { Signals.exit_with_signal(signal) }
  ending
}

fn run(options: Options) -> ui.Ending {
  // The folder is locked before its work is read, and however the screen ends, the work is saved.
  claim before workspace.load(_, _, _) { workspace.reserve returned _ }
  claim after run_on_screen(_, _) returned _ { save_changes called }
  claim after run_on_screen(_, _) failed _ { save_changes called }

  (comments, folder) = (options.comments.path(), options.folder.path())
  received = responses.from_csv(io.read_text(comments)) catch e {
    fail Failure { message: "can't read the comments: {e}" }
  }

  _lock = workspace.reserve(folder, comments)
  var app = App.new(workspace.load(folder, received, options.drop_changed))
  ending = run_on_screen(folder, edit app) catch e {
    save_before_exit(folder, edit app)
    fail Failure { message: "can't use the terminal: {e}" }
  }

  save_before_exit(folder, edit app)
  ending
}

fn save_before_exit(folder: Path, edit app: App) {
  save_changes(folder, edit app) catch e {
    Console.print(saved_work.encode(app.study))
    fail Failure { message: "can't save the work, so analysis.json is printed above: {e}" }
  }
}

fn main() -> u8 {
  options = cli.read<Options>("themes") catch e { return cli.report(e) }
  ending = run(options) catch failure { return io.report(1, "themes: {failure.message}") }
  match ending {
    :quit => 0
    :interrupted => 130  // as a shell reports Ctrl-C
  }
}
