// These tests run the real main on a simulated machine, where waiting takes no time.
import extra/tui
import server/scenarios { CommandResult, HostProcess, becomes_true, run_command, start_command }

const calls = "Opponent behind | ¡Atrás!\nNobody near | ¡Solo!\n"

fn with_files(scene: fn()) {
  files: List<(Str, [u8])> = [("calls.txt", calls), ("bad.txt", "a | b\nc\n")]
  scenarios.run(main, autostart: false, files: files, scene)
}

fn screen(program: HostProcess) -> Text {
  var pane = tui.Pane.new(80, 24, 0)
  _ = pane.push(program.terminal_output().bytes)
  pane.frame(0).text()
}

// Starts the program on a terminal, and waits for its first screen.
fn launch(arguments: Str) -> HostProcess {
  program = start_command(arguments, has_terminal: true)
  expect becomes_true(1s, () => screen(program).contains("2 phrases"))
  program
}

test "q quits" with scenarios {
  with_files(() => {
    program = launch("calls.txt")
    program.type_text("q")
    expect program.wait_for_exit(1s) == 0
  })
}

test "a file that can't be used is explained" with scenarios {
  with_files(() => {
    expect run_command("bad.txt") == CommandResult {
      exit_code: 2,
      stderr: "drill: can't read the phrases: line 2: expected a situation, a | and a call\n",
    }

    expect run_command("gone.txt") == CommandResult {
      exit_code: 2,
      stderr: "drill: can't read the phrases: \"gone.txt\": no such file or folder\n",
    }
  })
}

test "it says so if there's no terminal" with scenarios {
  with_files(() => {
    result = run_command("calls.txt")
    expect result.exit_code == 1 and result.stderr.contains("can't use the terminal")
  })
}

test "a session runs to its end with no key but the first" with scenarios {
  with_files(() => {
    program = launch("calls.txt --minutes 2")
    program.type_text(" ")
    expect program.wait_for_exit(85s) is none
    expect program.wait_for_exit(5s) == 0
  })
}

test "a length that's out of range is refused" with scenarios {
  with_files(() => {
    result = run_command("calls.txt --minutes {each(-1, 1, 1441)}")
    expect result
      == CommandResult { exit_code: 2, stderr: "drill: --minutes must be 2 to 1440 (see --help)\n" }
  })
}
