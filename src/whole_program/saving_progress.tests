// The levels are saved however the ride ends, and a save that fails loses nothing.
import file_details
import io
import tasks
import server/scenarios { read_file, write_file }
import ./support/freezer { Freezer, Intake }
import ./support/machine {
  carry_on, disk_listing, launch, miss_at, ride_for, undated_report, with_progress,
}
import ./support/monitor { screen }
import ./support/samples { number_lines, numbers, two_at_three }
import ./support/way_out { WayOut, early_ways_out, leave_by }

with Freezer = Intake {}

test "a miss is saved however the ride ends, and the other lines are kept" with scenarios {
  with_progress(numbers(3), "6 | One | Uno\n2 | Gone | Ido\n6|Two|Dos\n5 | Three | Trés\n", () => {
    program = launch("{carry_on} --minutes 5")
    expect screen(program).contains("2 carried, 1 new")
    program.type_text(" ")
    _ = tasks.sleep(1500ms)
    program.type_text(" ")
    _ = tasks.sleep(10ms)
    way = each(early_ways_out)
    leave_by(way, program)
    expect program.wait_for_exit(8s) == way.exit_code
    text = undated_report()
    expect text.contains("Phrases:  0 of 1 introduced\nCarried:  1 of 2 asked\n")
    expect text.contains("Still being missed\n  Uno  (One)\n")
    expect text.ends_with(
      "Carried, but not asked\n  Dos  (Two)\n\nNot reached\n  Tres  (Three)\n\n"
    )
    expect read_file("me.txt") == "2 | Gone | Ido\n6 | Two | Dos\n5 | Three | Trés\n1 | One | Uno\n"
  })
}

test "a ride with no repeat saves no progress" with scenarios {
  saved: Str? = each(none, some("\n2|Gone|Ido"))
  with_progress(numbers(1), saved, () => {
    before = disk_listing()
    unstarted = launch(carry_on)
    unstarted.type_text("q")
    expect unstarted.wait_for_exit(1s) == 0 and disk_listing() == before

    program = ride_for(1s, carry_on)
    program.type_text("q")
    expect program.wait_for_exit(8s) == 0 and read_file("drill-reports.txt") is not none
    expect read_file("me.txt") == saved and screen(launch(carry_on)).contains("0 carried, 1 new")
  })
}

test "what the tutor changes during the ride is kept, unless the phrase was asked" with scenarios {
  with_progress(numbers(2), two_at_three, () => {
    program = miss_at(1500ms, carry_on)
    write_file("me.txt", "6 | One | Uno\n2 | Six | Seis\n5 | Two | Dos")
    program.type_text("qq")
    expect program.wait_for_exit(1s) == 0
    expect read_file("me.txt") == "2 | Six | Seis\n5 | Two | Dos\n1 | One | Uno\n"
  })
}

test "a progress file that's removed during the ride is begun afresh" with scenarios {
  with_progress(numbers(1), "5 | One | Uno\n3 | Two | Dos\n", () => {
    program = ride_for(2s, carry_on)
    io.remove("me.txt")
    program.type_text("q")
    expect program.wait_for_exit(7s) == 0 and read_file("me.txt") == "6 | One | Uno\n"
  })
}

test "sessions that overlap keep each other's work" with scenarios {
  with_progress(numbers(1), two_at_three, () => {
    write_file("two.txt", "Two | Dos")
    (first, second) = (ride_for(0s, carry_on), miss_at(1500ms, "two.txt --progress me.txt"))
    second.type_text("p")
    first.type_text("q")
    expect first.wait_for_exit(11s) == 0
    second.type_text("q")
    expect second.wait_for_exit(1s) == 0
    expect read_file("me.txt") == "4 | One | Uno\n1 | Two | Dos\n"
  })
}

test "the later session to end wins, even if the earlier is kept waiting for its report"
    with scenarios {
  with_progress(numbers(1), two_at_three, () => {
    (later, earlier) = (ride_for(11s, carry_on), miss_at(1500ms, "{carry_on} --report locked.txt"))
    lock = io.lock("locked.txt")
    earlier.type_text("qq")
    _ = tasks.sleep(500ms)
    later.type_text("q")
    expect later.wait_for_exit(500ms) == 0
    _ = take lock
    expect earlier.wait_for_exit(1s) == 0
    expect read_file("me.txt") == "3 | Two | Dos\n4 | One | Uno\n"
  })
}

test "sessions that end together all save, as another starts" with scenarios {
  with_progress(numbers(3), each(none, some("5 | Gone | Ido\n")), () => {
    earlier = read_file("me.txt") else ""
    programs = List.filled_by(3, at => {
      write_file("{at}.txt", number_lines[at])
      ride_for(0s, "{at}.txt --progress me.txt")
    })

    _ = tasks.sleep(36s)
    scenarios.set_disk_fault(:slow(10ms))
    for program in programs { program.type_text("q") }
    _ = tasks.sleep(5ms * each(0..12))
    _ = launch(carry_on)
    for program in programs { expect program.wait_for_exit(2s) == 0 }
    saved = read_file("me.txt") else panic("nothing was saved")
    expect saved.starts_with(earlier) and saved.lines().size == earlier.lines().size + 3
    for phrase in number_lines[..3] { expect saved.contains("2 | {phrase}\n") }
  })
}

type GaveUp {}

// Runs `scene` while another program is stuck in the middle of a save to me.txt.
fn with_progress_locked(scene: fn()) {
  _ = tasks.all(
    scene,
    () => io.update("me.txt", _ => {
      _ = tasks.sleep(20s)
      fail GaveUp {}
    }) catch GaveUp(_) {},
  )
}

type Mishap = bad_line | listed_twice | not_utf8 | read_only

test "progress that can't be saved is left alone, and the report is still saved" with scenarios {
  with_progress(numbers(1), two_at_three, () => {
    program = miss_at(1500ms, carry_on)
    (mishap, way) = (each(Mishap.all), each(early_ways_out))
    match mishap {
      :bad_line => write_file("me.txt", two_at_three + "9 | Six | Seis\n")
      :listed_twice => write_file("me.txt", two_at_three + "1 | Two | Dos\n")
      :not_utf8 => io.save("me.txt", [0xff])
      :read_only => file_details.chmod("me.txt", 0o400)
    }

    before = io.read("me.txt")
    leave_by(way, program)
    expect program.wait_for_exit(13s) == way.exit_code_if_unsaved() and io.read("me.txt") == before
    expect program.stderr().contains("drill: can't save the progress: \"me.txt")
    expect program.stdout().contains("✗") and undated_report().contains("✗")
  })
}

test "a progress file that's kept busy is left alone, and the report is still saved"
    with scenarios {
  with_progress(numbers(1), two_at_three, () => with_progress_locked(() => {
    program = miss_at(1500ms, carry_on)
    program.type_text("qq")
    expect program.wait_for_exit(3s) == 1 and read_file("me.txt") == two_at_three
    expect program.stderr() == "drill: can't save the progress: \"me.txt\": it's busy\n"
    expect program.stdout().contains("✗") and undated_report().contains("✗")
  }))
}

test "a signal during the save doesn't stop it, and a kill doesn't tear it" with scenarios {
  with_progress(numbers(1), two_at_three, () => {
    program = miss_at(1500ms, carry_on)
    scenarios.set_disk_fault(:slow(100ms), optional: true)
    program.type_text("qq")
    _ = tasks.sleep(1ms + 40ms * each(0..10))
    is_killed = each(false, true)
    program.signal(if is_killed { :kill } else { :term })
    expect program.wait_for_exit(2s) is not none
    saved = read_file("me.txt")
    expect saved == "3 | Two | Dos\n1 | One | Uno\n" or (is_killed and saved == two_at_three)
  })
}

test "progress is saved whatever else is stuck as the session ends" with scenarios {
  with_progress(numbers(1), two_at_three, () => {
    program = miss_at(1500ms, carry_on)
    is_report_locked = each(true, false)
    _lock = if is_report_locked { some(io.lock("drill-reports.txt")) } else { none }
    if not is_report_locked { Freezer.freeze() }
    _ = tasks.sleep(2s)

    way = each(early_ways_out)
    leave_by(way, program)
    if program.wait_for_exit(13s) is none { program.signal(:term) }
    expect program.wait_for_exit(10s) is not none
    expect read_file("me.txt") == "3 | Two | Dos\n1 | One | Uno\n"
    if is_report_locked {
      expect program.exit_code() == way.exit_code_if_unsaved()
      expect program.stderr().contains("can't save the report") and program.stdout().contains("✗")
    }
  })
}

test "if neither can be saved, both are named and the report is printed" with scenarios {
  with_progress(numbers(1), two_at_three, () => with_progress_locked(() => {
    _lock = io.lock("drill-reports.txt")
    program = miss_at(1500ms, carry_on)  // Files that are only locked aren't refused.
    way = each(WayOut.q_twice, WayOut.terminated)
    leave_by(way, program)
    expect program.wait_for_exit(3s) == way.exit_code_if_unsaved()
    for part in ["report", "progress"] { expect program.stderr().contains("can't save the {part}") }
    expect program.stdout().contains("✗") and read_file("me.txt") == two_at_three
  }))
}

test "a full disk leaves the progress as it was" with scenarios {
  with_progress(numbers(1), two_at_three, () => {
    program = miss_at(1500ms, carry_on)
    scenarios.set_disk_fault(:full)
    program.type_text("qq")
    expect program.wait_for_exit(1s) == 1 and program.stdout().contains("✗")
    expect read_file("me.txt") == two_at_three
  })
}

test "a progress file on a disk that has hung doesn't hold up the report" with scenarios {
  with_progress(numbers(1), two_at_three, () => {
    program = miss_at(1500ms, carry_on)
    scenarios.set_disk_fault(:stalled("me.txt"))
    program.type_text("qq")
    _ = tasks.sleep(1s)
    expect undated_report().contains("✗")
    scenarios.set_disk_fault(:ok)
    expect program.wait_for_exit(1s) == 0
    expect read_file("me.txt") == "3 | Two | Dos\n1 | One | Uno\n"
  })
}
