// What's refused before the first screen when progress is to be kept.
import file_details
import io
import server/scenarios { read_file, write_file }
import ./support/freezer { Freezer, Intake }
import ./support/machine { carry_on, launch, refusal_of, with_phrases, with_progress }
import ./support/monitor { screen }
import ./support/samples { numbers }

with Freezer = Intake {}

const unusable = "drill: can't use the progress file: "

test "a bad progress file is refused by its line" with scenarios {
  (saved, reason) = each(
    ("3 | One | Uno\n7 | Two | Dos\n", "line 2: expected a level from 1 to 6 before the first |"),
    ("One | Uno\n", "line 1: expected a level from 1 to 6 before the first |"),
    ("3 | One | Uno\n\n4 | One | Uno\n", "line 3: this phrase is listed twice"),
  )

  with_progress(numbers(2), saved, () => {
    expect refusal_of(carry_on) == "{unusable}\"me.txt\": {reason}\n"
    expect read_file("me.txt") == saved
  })
}

test "a phrase that's listed twice is refused only if progress is kept" with scenarios {
  with_phrases("One | Uno\nTwo | Dos\nOne|Uno\n", () => {
    expect refusal_of(carry_on).ends_with(": \"p.txt\": line 3: this phrase is listed twice\n")
    expect screen(launch("p.txt")).contains("0 of 3 phrases")
  })
}

test "a progress file that can't be read or saved is refused" with scenarios {
  with_phrases(numbers(1), () => {
    (name, reason) = each(
      ("no/dir/me.txt", "no such file or folder"),
      ("folder", "it's a folder"),
      ("pipe", "it's a pipe"),
      ("latin1.txt", "UTF-8"),
      ("read_only.txt", "access is denied"),
      ("write_only.txt", "access is denied"),
      ("closed/old.txt", "access is denied"),
      ("closed/new.txt", "access is denied"),
    )

    io.make_folders("folder")
    io.make_folders("closed")
    file_details.make_pipe("pipe", 0o600)
    io.save("latin1.txt", concat(["3 | Three | Tr", [0xe9], "s\n"]))
    for path in ["read_only.txt", "write_only.txt", "closed/old.txt"] { write_file(path, "") }
    file_details.chmod("read_only.txt", 0o400)
    file_details.chmod("write_only.txt", 0o200)
    file_details.chmod("closed", 0o500)
    said = refusal_of("p.txt --progress {name}")
    expect said.contains("{unusable}\"{name}") and said.contains(reason)
  })
}

test "a progress file that's also another of the files is refused, by any name" with scenarios {
  with_phrases(numbers(1), () => {
    (name, option, other) = each(
      ("./p.txt", "", "file of phrases"),
      ("hard_link", "", "file of phrases"),
      ("./drill-reports.txt", "", "report's file"),
      ("out/r.txt", "--report out_link/r.txt", "report's file"),
      ("out/r.txt", "--report link", "report's file"),
      ("link", "--report out/../out/r.txt", "report's file"),
    )

    io.make_folders("out")
    if each(false, true) { write_file("out/r.txt", "") }
    file_details.make_hard_link("p.txt", "hard_link")
    file_details.make_symlink("/here/out", "out_link")
    file_details.make_symlink("/here/out/r.txt", "link")
    expect refusal_of("p.txt --progress {name} {option}")
      == "{unusable}\"{name}\": it's also the {other}\n"
  })
}

test "of several bad files, the phrases are named first, and then the report" with scenarios {
  (phrases, options, message) = each(
    (
      "One",
      "--report no/r.txt --progress me.txt",
      "can't read the phrases: line 1: expected a situation, a | and a call",
    ),
    (
      "One | Uno",
      "--report no/r.txt --progress me.txt",
      "can't use the report's file: \"no/r.txt\": no such file or folder",
    ),
    ("One | Uno", "--report p.txt --progress p.txt", "the report can't go in the file of phrases"),
  )

  with_progress(phrases, "9 | One | Uno\n", () => {
    expect refusal_of("p.txt {options}") == "drill: {message}\n"
  })
}
