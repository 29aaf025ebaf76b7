// The report is saved, or else printed, however the ride ends.
import io
import tasks
import server/scenarios { read_file, write_file }
import ./support/freezer { Freezer, Intake }
import ./support/machine { launch, miss_at, saved_reports, with_phrases }
import ./support/samples { calls, first_miss }
import ./support/way_out { early_ways_out, leave_by }

with Freezer = Intake {}

test "quitting before the start leaves no report" with scenarios {
  with_phrases(calls, () => {
    program = launch("p.txt")
    program.type_text("q")
    expect program.wait_for_exit(1s) == 0 and read_file("drill-reports.txt") is none
  })
}

test "a miss reaches the report however the session ends" with scenarios {
  with_phrases(calls, () => {
    program = miss_at(25s, "p.txt --report out.txt")
    way = each(early_ways_out)
    leave_by(way, program)
    expect program.wait_for_exit(12s) == way.exit_code
    expect saved_reports("out.txt").contains(first_miss)
  })
}

type Trouble = locked_file | full_disk | frozen_terminal | frozen_in_pause

// A shutdown comes afterward, for a program that's still there.
test "the report is saved or printed, whatever is stuck as the session ends" with scenarios {
  with_phrases(calls, () => {
    program = miss_at(25s, "p.txt")
    trouble = each(Trouble.all)
    _lock = if trouble is :locked_file { some(io.lock("drill-reports.txt")) } else { none }
    if trouble is :full_disk { scenarios.set_disk_fault(:full) }
    if trouble is :frozen_in_pause { program.type_text("p") }
    _ = tasks.sleep(1s)
    if trouble is :frozen_terminal | :frozen_in_pause { Freezer.freeze() }
    _ = tasks.sleep(2s)

    leave_by(each(early_ways_out), program)
    if program.wait_for_exit(12s) is none { program.signal(:term) }
    expect program.wait_for_exit(10s) is not none
    match trouble {
      :locked_file | :full_disk => expect program.stdout().contains(first_miss)
      :frozen_terminal | :frozen_in_pause => expect saved_reports().contains(first_miss)
    }
  })
}

test "two sessions that end together both add to the earlier reports" with scenarios {
  with_phrases(calls, () => {
    write_file("drill-reports.txt", "Last week\n")
    programs = [miss_at(25s, "p.txt"), miss_at(25s, "p.txt")]
    for program in programs { program.type_text("qq") }
    for program in programs { expect program.wait_for_exit(1s) == 0 }
    saved = saved_reports()
    expect saved.starts_with("Last week\nPhrase drill, ") and saved.count(first_miss) == 2
  })
}

test "the report is printed if its folder is removed once the first screen is up" with scenarios {
  with_phrases(calls, () => {
    io.make_folders("out")
    program = launch("p.txt --report out/r.txt")
    io.remove("out")
    program.type_text(" ")
    _ = tasks.sleep(1s)
    program.type_text("q")
    expect program.wait_for_exit(6s) is none
    expect program.wait_for_exit(2s) == 1
    expect program.stdout().contains("Introduced, but not asked\n  ¡Atrás!  (Opponent behind)\n")
  })
}

test "a report that can't be saved is still printed" with scenarios {
  with_phrases(calls, () => {
    io.make_folders("gone")
    program = miss_at(25s, "p.txt --report gone/out.txt")
    io.remove("gone")
    program.type_text("qq")
    expect program.wait_for_exit(1s) == 1
    expect program.stderr().contains("can't save the report")
      and program.stdout().contains(first_miss)
  })
}

test "a report is printed if another program keeps its file locked" with scenarios {
  with_phrases(calls, () => {
    program = miss_at(25s, "p.txt")
    _lock = io.lock("drill-reports.txt")
    program.type_text("qq")
    expect program.wait_for_exit(5s) == 1
    expect program.stderr().contains("can't save the report")
      and program.stdout().contains(first_miss)
  })
}

test "a report that can't be printed is still saved" with scenarios {
  with_phrases(calls, () => {
    program = miss_at(25s, "p.txt")
    program.close_output()
    program.type_text("qq")

    // The simulation closes the output as a pipe, hence this code. A real terminal hangs up.
    expect program.wait_for_exit(1s) == 141 and program.stderr().contains("can't print the report")
    expect saved_reports().contains(first_miss)
  })
}
