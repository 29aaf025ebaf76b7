// Which report files are refused before the first screen, and that the check harms none.
import file_details
import io
import tasks
import server/scenarios {
  CommandResult, becomes_true, read_file, run_command, start_command, write_file,
}
import ./support/freezer { Freezer, Intake }
import ./support/machine { disk_listing, launch, miss_at, refusal_of, saved_reports, with_phrases }
import ./support/monitor { screen }
import ./support/samples { calls, first_miss }

with Freezer = Intake {}

test "a report file that can't be written is refused before the first screen" with scenarios {
  with_phrases(calls, () => {
    (option, message) = each(
      ("--report no/dir/r.txt", "\"no/dir/r.txt\": no such file or folder"),
      ("--report .", "\".\": it's a folder"),
      ("", "\"drill-reports.txt\": it's a folder"),
    )

    io.make_folders("drill-reports.txt")
    expect refusal_of("p.txt {option}") == "drill: can't use the report's file: {message}\n"
  })
}

test "the report is never added to the phrases" with scenarios {
  with_phrases(calls, () => {
    expect run_command("p.txt --report ./p.txt") == CommandResult {
      exit_code: 2,
      stderr: "drill: the report can't go in the file of phrases\n",
    }
  })
}

// What's at the report's name.
type Occupant =
  | nothing
  | report
  | locked_report
  | read_only_report
  | write_only_report
  | write_only_empty
  | link_to_report
  | link_to_nothing
  | link_into_missing_folder
  | folder
  | pipe

table Permission | mode: Int {
  all_rights     | 0o700
  no_listing     | 0o300
  no_new_names   | 0o500
}

// Why the file has to be refused, or none if it can take a report.
fn refusal(occupant: Occupant, folder: Permission) -> Str? {
  match occupant {
    :report | :locked_report | :link_to_report | :link_to_nothing => none
    :nothing => if folder is :no_new_names { "access is denied" } else { none }
    :read_only_report | :write_only_report | :write_only_empty => "access is denied"
    :link_into_missing_folder => "a link that this program can't follow"
    :folder => "it's a folder"
    :pipe => "it's a pipe"
  }
}

fn set_up(occupant: Occupant, path: Path) {
  io.make_folders("/here/tutor")
  io.save("/here/tutor/kept.txt", "Last week\n")
  match occupant {
    :nothing => {}
    :report | :locked_report | :read_only_report | :write_only_report =>
      io.save(path, "Last week\n")
    :write_only_empty => io.save(path, "")
    :link_to_report => file_details.make_symlink("/here/tutor/kept.txt", path)
    :link_to_nothing => file_details.make_symlink("/here/tutor/new.txt", path)
    :link_into_missing_folder => file_details.make_symlink("/here/gone/new.txt", path)
    :folder => io.make_folders(path)
    :pipe => file_details.make_pipe(path, 0o600)
  }

  if occupant is :read_only_report { file_details.chmod(path, 0o400) }
  if occupant is :write_only_report | :write_only_empty { file_details.chmod(path, 0o200) }
}

test "a ride starts just if its report can be saved, and the check changes nothing" with scenarios {
  with_phrases(calls, () => {
    (occupant, permission, is_default) =
      (each(Occupant.all), each(Permission.all), each(false, true))
    folder: Path = if is_default { "/here" } else { "/here/out" }
    path: Path = "{folder}/drill-reports.txt"
    io.make_folders("out")
    set_up(occupant, path)
    lock = if occupant is :locked_report { some(io.lock(path)) } else { none }
    before = disk_listing()

    file_details.chmod(folder, permission.mode)
    option = if is_default { "" } else { "--report out/drill-reports.txt" }
    program = start_command("p.txt {option}", has_terminal: true)
    _ = tasks.sleep(100ms)
    file_details.chmod(folder, Permission.all_rights.mode)
    expect disk_listing() == before

    file_details.chmod(folder, permission.mode)
    if refusal(occupant, permission) is some(reason) {
      expect program.exit_code() == 2 and program.stdout().is_empty()
      expect program.stderr().contains("drill-reports.txt") and program.stderr().contains(reason)
      expect io.append_lines(path, "It really can't be saved\n") fails io.Error { .. }
      return
    }

    expect screen(program).contains("READY")
    _ = take lock
    program.type_text(" ")
    _ = tasks.sleep(9s)
    program.type_text("qq")
    expect program.wait_for_exit(1s) == 0
    earlier = if occupant is :nothing | :link_to_nothing { "" } else { "Last week\n" }
    expect io.read_text(path).starts_with("{earlier}Phrase drill, ")
  })
}

test "sessions that start as another saves the first report don't lose it" with scenarios {
  with_phrases(calls, () => {
    names = io.list_names(".")
    ending = miss_at(25s, "p.txt")
    ending.type_text("qq")
    _ = tasks.sleep(1ms * each(0..12))
    starting = List.filled_by(2, _ => start_command("p.txt", has_terminal: true))
    expect ending.wait_for_exit(1s) == 0
    for program in starting {
      expect becomes_true(1s, () => screen(program).contains("READY"))
      program.type_text("q")
      expect program.wait_for_exit(1s) == 0
    }

    expect saved_reports().count(first_miss) == 1
    expect io.list_names(".") == (names + ["drill-reports.txt"]).sorted()
  })
}

test "quitting before the start leaves the report's folder as it was" with scenarios {
  with_phrases(calls, () => {
    io.make_folders("out")
    earlier: Text? = each(none, some(""), some("Last week\n"), some("No last newline"))
    if earlier is some(text) { write_file("out/r.txt", text) }
    before = io.list("out")
    program = launch("p.txt --report out/r.txt")
    program.type_text("q")
    expect program.wait_for_exit(1s) == 0
    expect io.list("out") == before and read_file("out/r.txt") == earlier
  })
}
