// A session's length, as the option sets it and as +, = and - change it.
import tasks
import server/scenarios { CommandResult, HostProcess, read_file, run_command }
import ./support/freezer { Freezer, Intake }
import ./support/machine { carry_on, launch, ride_for, undated_report, with_phrases, with_progress }
import ./support/monitor { Monitor, screen, screen_after }
import ./support/prompt_log { prompts_of }
import ./support/samples { calls, number_lines, numbers, one_at_five }

with Freezer = Intake {}

test "a session lasts 20 minutes by default" with scenarios {
  with_phrases(calls, () => { expect screen(launch("p.txt")).contains(" 20:00 left") })
}

test "a length that's out of range is refused" with scenarios {
  with_phrases(calls, () => {
    result = run_command("p.txt --minutes {each(-1, 1, 1441)}")
    expect result
      == CommandResult { exit_code: 2, stderr: "drill: --minutes must be 2 to 1440 (see --help)\n" }
  })
}

// Waits until the status line first says that this much time is left.
fn wait_until_left(program: HostProcess, left: Str) {
  var monitor = Monitor(program)
  loop {
    expect program.wait_for_exit(50ms) is none
    if monitor.look().contains(" {left} left") { return }
  }
}

test "a length that's chosen on the first screen is as good as --minutes" with scenarios {
  with_phrases(numbers(3), () => {
    expected = prompts_of(ride_for(0s, "p.txt --minutes 3 --report plain.txt"), 3)
    program = launch("p.txt --minutes 2")
    for (key, left, planned) in [("", 2, 2), ("+", 3, 3), ("=", 4, 3), ("-", 3, 3)] {
      shown = screen_after(program, key)
      expect shown.contains(" {left}:00 left") and shown.contains("Plan: {planned} phrases")
    }

    program.type_text(" ")
    expect prompts_of(program, 3) == expected and program.exit_code() == 0
    expect undated_report() == undated_report("plain.txt")
    expect undated_report().starts_with("Time:     2:51 of 3:00\n")
    expect screen(launch("p.txt --minutes 2")).contains(" 2:00 left")
  })
}

test "a minute more in a rest lets another phrase in at once" with scenarios {
  with_phrases(numbers(3), () => {
    program = ride_for(0s, "p.txt --minutes 2")
    wait_until_left(program, "1:42")
    expect screen(program).contains("KEEP PEDALING") and screen_after(program, "+").contains("Tres")
    expect prompts_of(program, 3) == [
      "Three 0:18 new", "One 0:26 7s", "Two 0:38 7s", "Three 0:50 7s", "One 1:08 6s", "Two 1:20 6s",
      "Three 1:32 6s", "One 2:19 5s", "Two 2:31 5s", "Three 2:43 5s",
    ]
    expect undated_report()
      .starts_with("Time:     2:53 of 3:00\nPhrases:  3 of 3 introduced\nRepeats:  9 asked")
  })
}

test "a minute less drops the repeat that no longer fits" with scenarios {
  with_phrases(numbers(1), () => {
    program = ride_for(0s, "p.txt --minutes 5")
    wait_until_left(program, "3:20")
    expect screen_after(program, "-").contains(" 2:20 left")
    expect prompts_of(program, 4) == ["One 2:16 5s"]
    expect undated_report().starts_with("Time:     2:26 of 4:00\n")
  })
}

test "a minute more keeps a pause, a miss and the prompt's time" with scenarios {
  with_phrases(numbers(1), () => {
    program = ride_for(0s, "p.txt --minutes 2")
    wait_until_left(program, "1:34")
    shown = screen_after(program, " p+")
    for words in ["PAUSED", "MISSED", " 2:34 left"] { expect shown.contains(words) }
    program.type_text("p")
    expect prompts_of(program, 3) == ["One 0:26 4s", "One 0:50 7s", "One 1:32 6s", "One 2:43 5s"]
    text = undated_report()
    expect text.starts_with("Time:     2:53 of 3:00\n")
    expect text.contains("✗ ✓ ✓ ✓   missed 1 of 4, now 4s to answer")
  })
}

test "a minute less that leaves nothing to do ends the session as usual" with scenarios {
  with_progress(numbers(1), one_at_five, () => {
    program = ride_for(0s, "{carry_on} --minutes 9")
    wait_until_left(program, "8:40")
    program.type_text("-")
    expect program.wait_for_exit(100ms) == 0 and read_file("me.txt") == "6 | One | Uno\n"
    expect undated_report().starts_with("Time:     0:20 of 8:00\n")
  })
}

test "the length stays between 2 and 1440 minutes" with scenarios {
  with_phrases(numbers(1), () => {
    (minutes, key, refusal) = each((2, "-", "Can't shorten"), (1440, "+", "Can't lengthen"))
    program = launch("p.txt --minutes {minutes}")
    before = screen(program)
    shown = screen_after(program, key)
    expect shown.contains(refusal) and shown.contains(" {minutes}:00 left")
    _ = tasks.sleep(3s)
    expect screen(program) == before
  })
}

test "the length can't change once the last prompt has been asked for" with scenarios {
  with_phrases(numbers(1), () => {
    program = ride_for(1s, "p.txt --minutes 5")
    program.type_text("q+")
    expect program.wait_for_exit(8s) == 0
    expect undated_report().starts_with("Time:     0:08 of 5:00\n")
  })
}

// Three is introduced from 0:50 to 0:58, so its second repeat can't be over by 2:00. A rest
// follows.
test "a minute less is refused if it would cost a phrase its first repeats" with scenarios {
  with_phrases(numbers(3), () => {
    program = ride_for(0s, "p.txt --minutes 2")
    wait_until_left(program, "1:10")
    expect screen_after(program, "+").contains("Tres")
    left = each("2:10", "2:00")
    wait_until_left(program, left)
    shown = screen_after(program, "-")
    expect shown.contains("Can't shorten") and shown.contains(" {left} left")
    expect program.wait_for_exit(3m) == 0
    expect undated_report().contains("  Tres  (Three)\n      ✓ ✓ ")
  })
}

// Nothing is owed, and One's third repeat runs from 1:53 to 2:03.
test "a minute less is refused if it would cut the prompt off" with scenarios {
  with_progress(numbers(1), "1 | One | Uno\n", () => {
    program = ride_for(0s, "{carry_on} --minutes 3")
    wait_until_left(program, "1:05")
    shown = screen_after(program, "-")
    for words in ["Can't shorten", " 1:05 left", "CALL IT"] { expect shown.contains(words) }
    expect program.wait_for_exit(10s) == 0
    expect undated_report().starts_with("Time:     2:03 of 3:00\n")
  })
}

// There's a rest from 1:41 to 1:48, since Five's repeat would take the room that Six is owed.
test "Space marks a repeat that a + has started just if it has been on the screen" with scenarios {
  with_progress(numbers(6), number_lines[..5].map(phrase => "1 | {phrase}\n").join(""), () => {
    program = ride_for(0s, "{carry_on} --minutes 2")
    wait_until_left(program, "0:17")
    (first, second) = each(("+ ", ""), ("p+ ", ""), ("+", " "), ("p+", " "))
    expect screen_after(program, first).contains("Five")
    expect screen_after(program, second).contains("MISSED") == (second == " ")
  })
}

test "a Space that comes with a change of length marks the repeat that's showing" with scenarios {
  with_progress(numbers(1), "1 | One | Uno\n", () => {
    (key, minutes) = each(("+", 21), ("-", 19))
    program = ride_for(2s, carry_on)
    expect screen_after(program, "{key} ").contains("MISSED")
    program.type_text("q")
    expect program.wait_for_exit(11s) == 0
    expect undated_report().starts_with("Time:     0:12 of {minutes}:00\n")
    expect undated_report().contains("Still being missed\n  Uno  (One)\n      ✗   missed 1 of 1")
  })
}
