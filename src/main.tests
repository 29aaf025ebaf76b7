// These tests run the real main on a simulated machine, where waiting takes no time.
import tasks
import extra/tui
import server/scenarios {
  CommandResult, HostProcess, becomes_true, read_file, run_command, start_command, write_file,
}

const calls = "Opponent behind | ¡Atrás!\nNobody near | ¡Solo!\n"

fn with_files(scene: fn()) {
  files: List<(Str, [u8])> = [("calls.txt", calls), ("bad.txt", "a | b\nc\n")]
  scenarios.run(main, autostart: false, files: files, scene)
}

fn screen(program: HostProcess) -> Text {
  var pane = tui.Pane.new(80, 24, 0)
  _ = pane.push(program.terminal_output().bytes)
  pane.frame(0).text()
}

// Starts the program on a terminal, and waits for its first screen.
fn launch(arguments: Str) -> HostProcess {
  program = start_command(arguments, has_terminal: true)
  expect becomes_true(1s, () => screen(program).contains("2 phrases"))
  program
}

test "quitting before the start leaves no report" with scenarios {
  with_files(() => {
    program = launch("calls.txt")
    program.type_text("q")
    expect program.wait_for_exit(1s) == 0 and read_file("drill-reports.txt") is none
  })
}

test "a file that can't be used is explained" with scenarios {
  with_files(() => {
    expect run_command("bad.txt") == CommandResult {
      exit_code: 2,
      stderr: "drill: can't read the phrases: line 2: expected a situation, a | and a call\n",
    }

    expect run_command("gone.txt") == CommandResult {
      exit_code: 2,
      stderr: "drill: can't read the phrases: \"gone.txt\": no such file or folder\n",
    }
  })
}

test "it says so if there's no terminal" with scenarios {
  with_files(() => {
    result = run_command("calls.txt")
    expect result.exit_code == 1 and result.stderr.contains("can't use the terminal")
  })
}

test "a session runs to its end with no key but the first" with scenarios {
  with_files(() => {
    program = launch("calls.txt --minutes 2")
    program.type_text(" ")
    expect program.wait_for_exit(85s) is none
    expect program.wait_for_exit(5s) == 0
    saved = read_file("drill-reports.txt") else panic("there's no report")
    expect saved.contains(
      "Time:     1:28 of 2:00\nPhrases:  2 of 2 introduced\nRepeats:  4 asked, 0"
    )
    expect program.stdout().ends_with("{saved}This report was added to drill-reports.txt\n")
  })
}

test "a length that's out of range is refused" with scenarios {
  with_files(() => {
    result = run_command("calls.txt --minutes {each(-1, 1, 1441)}")
    expect result
      == CommandResult { exit_code: 2, stderr: "drill: --minutes must be 2 to 1440 (see --help)\n" }
  })
}

// Starts a session, and misses the first repeat, which is then still on the screen.
fn launch_and_miss(arguments: Str) -> HostProcess {
  program = launch(arguments)
  program.type_text(" ")
  _ = tasks.sleep(25s)
  program.type_text(" ")
  expect becomes_true(1s, () => screen(program).contains("MISSED"))
  program
}

const first_miss = "Still being missed\n  ¡Atrás!  (Opponent behind)\n"

type WayOut = q | q_twice | ctrl_c | terminated | hung_up

test "a miss reaches the report however the session ends" with scenarios {
  with_files(() => {
    program = launch_and_miss("calls.txt --report out.txt")
    way = each(WayOut.all)
    match way {
      :q => program.type_text("q")
      :q_twice => program.type_text("qq")
      :ctrl_c => program.type_text("\x03")
      :terminated => program.signal(:term)
      :hung_up => program.signal(:hup)
    }

    expect program.wait_for_exit(12s) == exit_code(way)
    expect read_file("out.txt") is some(saved) and saved.contains(first_miss)
  })
}

table exit_code(way: WayOut) -> Int {
  :q or :q_twice => 0
  :ctrl_c        => 130
  :terminated    => 143
  :hung_up       => 129
}

test "two sessions that end together both add to the earlier reports" with scenarios {
  with_files(() => {
    write_file("drill-reports.txt", "Last week\n")
    programs = [launch_and_miss("calls.txt"), launch_and_miss("calls.txt")]
    for program in programs { program.type_text("qq") }
    for program in programs { expect program.wait_for_exit(1s) == 0 }
    saved = read_file("drill-reports.txt") else panic("there's no report")
    expect saved.starts_with("Last week\nPhrase drill, ") and saved.count(first_miss) == 2
  })
}

test "a report that can't be saved is still printed" with scenarios {
  with_files(() => {
    program = launch_and_miss("calls.txt --report gone/out.txt")
    program.type_text("qq")
    expect program.wait_for_exit(1s) == 1
    expect program.stderr().contains("can't save the report")
      and program.stdout().contains(first_miss)
  })
}

test "the report is never added to the phrases" with scenarios {
  with_files(() => {
    expect run_command("calls.txt --report ./calls.txt") == CommandResult {
      exit_code: 2,
      stderr: "drill: the report can't go in the file of phrases\n",
    }
  })
}
