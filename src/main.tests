// These tests run the real main on a simulated machine.
import tasks
import unix
import extra/tui
import server/scenarios {
  CommandResult, HostProcess, becomes_true, read_file, run_command, set_disk_fault, start_command,
  write_file,
}
import ./analyst { down, right }
import ./letters { csv_of, from_town, letter_a, letter_b, town_letters }

const comments = "id,respondent,text\n1,Ann,Keep the library. It is warm.\n2,Bo,Close it.\n"

fn with_comments(scene: fn()) {
  scenarios.run(
    main,
    autostart: false,
    files: [("comments.csv", comments), ("bad.csv", "a,b")],
    scene,
  )
}

fn screen(program: HostProcess) -> Text {
  var pane = tui.Pane.new(80, 24, 0)
  _ = pane.push(program.terminal_output().bytes)
  pane.frame(0).text()
}

// Types the keys, and waits for the screen to show the text.
fn press(program: HostProcess, keys: Str, expected: Str) {
  program.type_text(keys)
  expect becomes_true(5s, () => screen(program).contains(expected))
}

fn start(flags: Str = "") -> HostProcess {
  program = start_command("comments.csv work {flags}", has_terminal: true)
  expect becomes_true(5s, () => screen(program).contains("Responses"))
  program
}

fn saved() -> Text { read_file("work/analysis.json") else "" }

// Files Ann's first sentence, and quits.
fn file_one() {
  program = start()
  program.type_text("oAccess\rq")
  expect program.wait_for_exit(5s) == 0
}

test "the work carries on in the next session, and p saves the report" with scenarios {
  with_comments(() => {
    file_one()
    program = start()
    press(program, "2\tcp", "Saved the report as work/report.txt")
    written = read_file("work/report.txt") else ""
    expect written.contains("1  Access") and written.contains("> Keep the library.\n")
    expect written.contains("NOBODY HAS FILED: 1\n\n    2\n")
  })
}

test "the last change is saved however the program is stopped" with scenarios {
  (signal, exit_code) = each<(unix.SignalKind?, Int)>((none, 130), (:term, 143), (:hup, 129))
  with_comments(() => {
    program = start()
    press(program, "oAccess\r", "Filed under")
    if signal is some(kind) { program.signal(kind) } else { program.type_text("\x03") }
    expect program.wait_for_exit(5s) == exit_code
    expect saved().contains("Keep the library.")
  })
}

test "a change, or its undo, survives a power cut a second later" with scenarios {
  is_undone = each(true, false)
  with_comments(() => {
    program = start()
    press(program, "oAccess\r", "Filed under")
    scenarios.wait(1s)
    if is_undone { press(program, "u", "Undone") }
    scenarios.wait(1s)
    scenarios.power_loss()
    expect saved().contains("themes") and saved().contains("Access") != is_undone
  })
}

test "a change is saved soon, though a dialog is open or the changes go on" with scenarios {
  keys = each("x", "\rsMore")
  with_comments(() => {
    program = start()
    program.type_text("oAccess\rsMore")
    for number in 0..5 {
      program.type_text("{keys}{number}")
      scenarios.wait(100ms)
    }

    scenarios.power_loss()
    expect saved().contains("Access")
  })
}

test "whatever fails during a save, the folder has the old work or the new" with scenarios {
  with_comments(() => {
    file_one()
    before = saved()
    program = start()
    exit_code = simulate(() => {
      program.type_text("2rible\rq")
      program.wait_for_exit(1m)
    })

    scenarios.power_loss()
    after = before.replace("Access", "Accessible")
    expect saved() == after or (exit_code != 0 and saved() == before)
    _ = start()
  })
}

test "whatever fails during a drop, the old work is still in the folder" with scenarios {
  with_comments(() => {
    file_one()
    before = saved()
    write_file("comments.csv", comments.replace("Keep", "Sell"))
    simulate(() => { _ = run_command("comments.csv work --drop-changed") })
    scenarios.power_loss()
    expect saved() == before or read_file("work/analysis-before-drop.json") == before

    _ = start("--drop-changed")
    expect saved().contains("Access") and not saved().contains("Keep")
    expect read_file("work/analysis-before-drop.json") == before
  })
}

test "of three programs that start at once, one gets the folder" with scenarios {
  with_comments(() => {
    programs = simulate(only: [], () => {
      started = List.filled_by(3, _ => start_command("comments.csv work", has_terminal: true))
      expect becomes_true(1m, () => started.all(program => {
        program.exit_code() is not none or screen(program).contains("Responses")
      }))

      started
    })

    refused = programs.filter(program => program.exit_code() is not none)
    expect refused.map(program => program.exit_code()) == [1, 1]
    for program in programs {
      if program.exit_code() is not none { continue }
      program.type_text("oAccess\rq")
      expect program.wait_for_exit(5s) == 0 and saved().contains("Access")
    }
  })
}

test "a full disk is shown, and the work is saved once there's room" with scenarios {
  with_comments(() => {
    program = start()
    set_disk_fault(:full)
    press(program, "oAccess\r", "Your work isn't saved")
    press(program, "p", "The report wasn't saved")
    set_disk_fault(:ok)
    expect becomes_true(5s, () => not screen(program).contains("isn't saved"))
    expect saved().contains("Access")
  })
}

test "work that can't be saved is printed at the end" with scenarios {
  with_comments(() => {
    program = start()
    set_disk_fault(:full)
    program.type_text("oAccess\rq")
    expect program.wait_for_exit(5s) == 1
    expect program.terminal_output().contains(`"title":"Access"`)
    set_disk_fault(:ok)
  })
}

test "a second program can't open the same folder" with scenarios {
  with_comments(() => {
    first = start()
    expect run_command("comments.csv work").stderr.contains("already open")
    press(first, "oAccess\r", "Filed under")
  })
}

test "changed comments are refused, until their excerpts are dropped on purpose" with scenarios {
  with_comments(() => {
    file_one()
    before = saved()
    write_file("comments.csv", comments.replace("Keep", "Sell"))
    refused = run_command("comments.csv work")
    expect refused.exit_code == 1 and refused.stderr.contains("since they were filed: 1.")
    expect saved() == before

    _ = start("--drop-changed")
    expect saved().contains("Access") and not saved().contains("Keep")
    expect read_file("work/analysis-before-drop.json") == before
  })
}

test "a drop keeps the excerpts that haven't changed, even from the same response" with scenarios {
  with_comments(() => {
    csv = csv_of(["Keep the library. It is warm.", "Close it."])
    _ = report_after(csv, "oAccess\r2\tc1{right}o\r{down}sSavings\r")
    before = saved()
    warm = `,{"response":"R1","start":18,"text":"It is warm.","stance":"oppose","is_quoted":false}`
    expect before.contains(warm)

    write_file("comments.csv", csv.replace("warm", "cold"))
    refused = run_command("comments.csv work")
    expect refused.exit_code == 1 and refused.stderr.contains("since they were filed: R1.")

    program = start("--drop-changed")
    press(program, "2", "opposes ★ quoted · R1")
    expect screen(program).contains("1 excerpt in Access")
      and screen(program).contains("Keep the library.")
    press(program, down, "supports · R2")
    expect saved() == before.replace(warm, "")
    expect read_file("work/analysis-before-drop.json") == before
  })
}

test "a second drop keeps the first one's backup" with scenarios {
  with_comments(() => {
    var versions = List<Text>()
    for word in ["Sell", "Shut"] {
      file_one()
      versions.push(saved())
      write_file("comments.csv", comments.replace("Keep", word))
      program = start("--drop-changed")
      program.type_text("q")
      expect program.wait_for_exit(5s) == 0
    }

    expect versions[0].contains("Keep") and versions[1].contains("Sell")
    expect read_file("work/analysis-before-drop.json") == versions[0]
    expect read_file("work/analysis-before-drop-2.json") == versions[1]
  })
}

test "damaged work is left alone" with scenarios {
  with_comments(() => {
    file_one()
    write_file("work/analysis.json", "shopping list")
    expect run_command("comments.csv work --drop-changed").stderr.contains("is damaged")
    expect saved() == "shopping list"
  })
}

test "work that can't be read isn't taken for a new start" with scenarios {
  with_comments(() => {
    write_file("work/analysis.json/stray", "")
    expect run_command("comments.csv work").stderr.contains("can't read the saved work")
  })
}

test "it says why it can't start" with scenarios {
  with_comments(() => {
    expect run_command("bad.csv work") == CommandResult {
      exit_code: 1,
      stderr: "themes: can't read the comments: the first row has no column named id\n",
    }

    expect run_command("missing.csv work").stderr.contains("no such file")
    expect run_command("comments.csv work").stderr.contains("can't use the terminal")
    expect run_command("comments.csv bad.csv").stderr.contains("can't use the folder")
    write_file("work/report.txt", comments)
    expect run_command("work/report.txt work").stderr.contains("would be overwritten")
  })
}

// Runs a session on these comments, and returns its report with single spaces.
fn report_after(csv: Str, keys: Str) -> Text {
  write_file("comments.csv", csv)
  program = start()
  program.type_text("{keys}pq")
  expect program.wait_for_exit(5s) == 0
  (read_file("work/report.txt") else "").words().list().join(" ")
}

const example: Str = embed "../example/comments.csv"

test "the example runs as README.md shows it" with scenarios {
  with_comments(() => {
    report = report_after(example, "{down}{right}oClosure\r  o\r2\tc")
    expect report.contains("1 Closure All Support Oppose Mixed Neutral With copies 9 0 9 0 0")
    expect report.contains("Without copies 2 0 2 0 0") and report.count("Response R") == 1
    expect report.contains(
      "> I oppose the plan to close the Mill Road library. Response R02 (opposes; form letter A, 9 respondents) FORM LETTERS"
    )
    expect report.contains("Form letter A: 9 copies") and report.contains("Form letter B: 3 copies")
    press(start(), "2", "9/2")
  })
}

test "a join holds for late responses and new labels, and while a wording is gone" with scenarios {
  with_comments(() => {
    first = town_letters()
    _ = report_after(csv_of(first), "oClosure\r2\tc3\t/I oppose\ra=")

    later = first + [first[2], from_town("Stoke")] + List.filled(9, "{letter_b}")
    csv = csv_of(later)
    whole = report_after(csv, "")
    expect whole.contains("With copies 6 0 6 0 0 Without copies 1 0 1 0 0 Form letter B: 6")
    expect whole.contains("R7, R8 Wordings joined: 3 into 1")
      and whole.contains("R8 (form letter B)")

    fewer = report_after(csv.lines().filter(row => not row.starts_with("R5,")).join("\n"), "2rs\r")
    expect fewer.contains("Closures") and fewer.contains("Wordings joined: 2 into 1")
    expect fewer.contains("With copies 5 0 5 0 0 Without copies 1 0 1 0 0")
    expect report_after(csv, "") == whole.replace("Closure", "Closures")
  })
}

test "a long title is wrapped in the report, and is still one line in the next session"
    with scenarios {
  title = "Closing the branch would leave children and older residents with nowhere to study, borrow books or get online"
  with_comments(() => {
    _ = report_after(csv_of(List.filled(40, letter_a)), "oClosure\r2A{title}\r")
    expect (read_file("work/report.txt") else "").contains("""

      1.1  Closing the branch would leave children and older residents with nowhere to
           study, borrow books or get online

      """)
    expect saved().contains(title)

    program = start()
    press(program, "2", "Closing the branch")
    expect not screen(program).contains("get online")
  })
}
