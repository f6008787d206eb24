// These tests run the real main on a simulated machine.
import extra/tui
import server/scenarios { CommandResult, HostProcess, becomes_true, run_command, start_command }

const comments = "id,respondent,text\n1,Ann,Keep the library. It is warm.\n2,Bo,Close it.\n"

fn with_comments(scene: fn()) {
  scenarios.run(
    main,
    autostart: false,
    files: [("comments.csv", comments), ("bad.csv", "a,b")],
    scene,
  )
}

fn screen(program: HostProcess) -> Text {
  var pane = tui.Pane.new(80, 24, 0)
  _ = pane.push(program.terminal_output().bytes)
  pane.frame(0).text()
}

// Types the keys, and waits for the screen to show the text.
fn press(program: HostProcess, keys: Str, expected: Str) {
  program.type_text(keys)
  expect becomes_true(5s, () => screen(program).contains(expected))
}

fn start() -> HostProcess {
  program = start_command("comments.csv", has_terminal: true)
  expect becomes_true(5s, () => screen(program).contains("Keep the library."))
  program
}

test "q quits, and Ctrl-C isn't a success" with scenarios {
  (key, code) = each(("q", 0), ("\x03", 130))
  with_comments(() => {
    program = start()
    press(program, "\x1b[B", "Close it.")
    program.type_text(key)
    expect program.wait_for_exit(5s) == code
  })
}

test "it says why it can't start" with scenarios {
  with_comments(() => {
    expect run_command("bad.csv") == CommandResult {
      exit_code: 1,
      stderr: "themes: can't read the comments: the first row has no column named id\n",
    }

    expect run_command("missing.csv").stderr.contains("no such file")
    expect run_command("comments.csv").stderr.contains("can't use the terminal")
  })
}
