// A plain ride of the whole program. whole_program/ has a file for each other subject, and
// whole_program/support/ has the helpers that they share.
import tasks
import server/scenarios { becomes_true, read_file, run_command, write_file }
import ./whole_program/support/freezer { Freezer, Intake }
import ./whole_program/support/machine {
  carry_on, launch, ride_for, saved_reports, undated_report, with_phrases, with_progress,
}
import ./whole_program/support/monitor { Monitor, screen, screen_after }
import ./whole_program/support/samples { calls, numbers, one_at_five }

with Freezer = Intake {}

test "it says so if there's no terminal" with scenarios {
  with_phrases(calls, () => {
    result = run_command("p.txt")
    expect result.exit_code == 1 and result.stderr.contains("can't use the terminal")
  })
}

test "a session runs to its end with no key but the first" with scenarios {
  with_phrases(calls, () => {
    program = ride_for(0s, "p.txt --minutes 2")
    expect program.wait_for_exit(85s) is none
    expect program.wait_for_exit(5s) == 0
    saved = saved_reports()
    expect saved.contains(
      "Time:     1:28 of 2:00\nPhrases:  2 of 2 introduced\nRepeats:  4 asked, 0"
    )
    expect program.stdout().ends_with("{saved}This report was added to drill-reports.txt\n")
  })
}

test "the short options and a capital Q work as the others do" with scenarios {
  with_phrases(numbers(1), () => {
    write_file("out.txt", "Last week")
    unstarted = launch("p.txt -m 3 -r out.txt")
    unstarted.type_text("Q")
    expect unstarted.wait_for_exit(1s) == 0 and read_file("out.txt") == "Last week"

    program = ride_for(2s, "p.txt -m 3 -r out.txt")
    expect screen_after(program, "Q").contains("LAST ONE") and program.wait_for_exit(7s) == 0
    saved = saved_reports("out.txt")
    expect saved.starts_with("Last week\nPhrase drill, ")
    expect saved.contains("Time:     0:08 of 3:00\n") and read_file("drill-reports.txt") is none
  })
}

test "a second Space at the start is no miss, but one after the first second is" with scenarios {
  with_progress(numbers(1), one_at_five, () => {
    (time, misses, level) = each((500ms, 0, 6), (1500ms, 1, 1))
    program = ride_for(time, "{carry_on} --minutes 2")
    program.type_text(" ")
    expect becomes_true(2s, () => screen(program).contains("MISSED")) == (misses == 1)
    if misses == 1 { program.type_text("q") }
    expect program.wait_for_exit(8s) == 0
    expect undated_report().contains("1 asked, {misses} marked as missed")
    expect read_file("me.txt") == "{level} | One | Uno\n"
  })
}

const spanish: [u8] = embed "../phrases/spanish.txt"

test "in a narrow window, the prompt stays whole after q or p" with scenarios {
  with_phrases(spanish, () => {
    program = launch("p.txt")
    (columns, rows) = each((36, 6), (37, 6), (19, 8))
    program.resize(columns, rows)
    program.type_text(" ")
    _ = tasks.sleep(2s)
    key = each("q", "p")
    program.type_text(key)

    situation = "An opponent is closing in behind your teammate"
    for _ in 0..if key == "q" { 9 } else { 20 } {
      _ = tasks.sleep(500ms)
      expect screen(program).words().list().join(" ").contains("{situation} ¡Cuidado, atrás!")
    }

    if key == "p" { return }
    expect program.wait_for_exit(2s) == 0
    text = undated_report()
    expect text.starts_with("Time:     0:08 of 20:00\n")
    expect text.contains("Introduced, but not asked\n  ¡Cuidado, atrás!  ({situation})\n")
  })
}

test "the help for the length is beside the other keys' from 60 columns up" with scenarios {
  (columns, above, last) = each(
    (60, some(""), "space missed it  p resume  q finish  + = longer  - shorter"),
    (59, some("+ = longer  - shorter"), "space missed it  p resume  q finish"),
    (19, none, "space missed it …"),
  )

  with_phrases(numbers(1), () => {
    program = launch("p.txt")
    var monitor = Monitor(program)
    monitor.resize(columns, 8)
    for key in [" ", "p"] {
      program.type_text(key)
      _ = tasks.sleep(200ms)
    }

    rows = monitor.look().lines().map(row => Text(row.trim()))
    expect rows[7] == last
    if above is some(wanted) { expect rows[6] == wanted }
  })
}
