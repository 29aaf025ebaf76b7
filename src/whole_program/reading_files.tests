// How the lines of the file of phrases and of the progress file are read.
import tasks
import server/scenarios { CommandResult, becomes_true, read_file, run_command, write_file }
import /src/helpers { LineEnding }
import ./support/freezer { Freezer, Intake }
import ./support/machine {
  carry_on, launch, refusal_of, saved_reports, with_phrases, with_progress,
}
import ./support/monitor { screen, screen_after }
import ./support/samples { numbers }

with Freezer = Intake {}

test "a file that can't be used is explained" with scenarios {
  with_phrases("a | b\nc\n", () => {
    expect run_command("p.txt") == CommandResult {
      exit_code: 2,
      stderr: "drill: can't read the phrases: line 2: expected a situation, a | and a call\n",
    }

    expect run_command("gone.txt") == CommandResult {
      exit_code: 2,
      stderr: "drill: can't read the phrases: \"gone.txt\": no such file or folder\n",
    }
  })
}

test "a phrase that begins with a shirt number is drilled and reported" with scenarios {
  with_phrases("#9 is unmarked | ¡Al nueve!\nMan on | ¡Cuidado!\n", () => {
    program = launch("p.txt")
    expect screen(program).contains("0 of 2 phrases")
    program.type_text(" ")
    _ = tasks.sleep(1s)
    expect screen(program).contains("#9 is unmarked") and screen(program).contains("¡Al nueve!")

    program.type_text("q")
    expect program.wait_for_exit(8s) == 0
    saved = saved_reports()
    expect saved.contains("Introduced, but not asked\n  ¡Al nueve!  (#9 is unmarked)\n")
    expect saved.contains("Not reached\n  ¡Cuidado!  (Man on)\n")
  })
}

test "any other line that begins with # is a comment" with scenarios {
  comments = "#\n#Defending\n#Man on | ¡Cuidado!\n# 9 is free | ¡Libre!\n##9 is free | ¡Libre!\n"
  with_phrases("{comments}  #10 wants it | ¡Al diez!\n", () => {
    program = launch("p.txt")
    expect screen(program).contains("0 of 1 phrase ")
    program.type_text(" ")
    expect becomes_true(1s, () => screen(program).contains("#10 wants it"))
  })
}

test "a shirt number with no call is a bad line" with scenarios {
  with_phrases("Man on | ¡Cuidado!\n#10 wants it\n", () => {
    expect refusal_of("p.txt").contains("line 2: expected a situation, a | and a call")
  })
}

test "the earliest bad line is the one that's named" with scenarios {
  with_phrases("One | Uno\nOne|Uno\nThree\n", () => {
    reason = "\"p.txt\": line 2: this phrase is listed twice"
    expect refusal_of("p.txt --progress new.txt")
      == "drill: can't keep progress for these phrases: {reason}\n"
    expect refusal_of("p.txt")
      == "drill: can't read the phrases: line 3: expected a situation, a | and a call\n"
  })
}

test "a file of phrases in Latin-1 is refused" with scenarios {
  with_phrases(concat(["Three | Tr", [0xe9], "s\n"]), () => {
    expect refusal_of("p.txt") == "drill: can't read the phrases: \"p.txt\": it isn't UTF-8 text\n"
  })
}

test "no kind of line ending joins a phrase to a comment" with scenarios {
  end = each(LineEnding.all).text
  with_phrases("# Defending{end}Man on | ¡Cuidado!{end}# Attacking\nTurn | ¡Gira!\n", () => {
    program = launch("p.txt")
    expect screen(program).contains("0 of 2 phrases")
    expect screen_after(program, " ").lines().any(line => line.trim() == "¡Cuidado!")
  })
}

test "a bad line's number counts every kind of ending" with scenarios {
  with_phrases("One | Uno\r\nTwo | Dos\u{2028}Three\n", () => {
    expect refusal_of("p.txt").contains("line 3: expected a situation, a | and a call")
  })
}

// Checks the first screen's count, and then rides until the first prompt is over.
fn ride_one_prompt(counted: Str) {
  program = launch(carry_on)
  expect screen(program).contains(counted)
  program.type_text(" ")
  _ = tasks.sleep(2s)
  program.type_text("q")
  expect program.wait_for_exit(10s) == 0
}

test "a progress file with other line endings is read, and is saved with LF" with scenarios {
  with_progress(numbers(2), "5 | One | Uno\r3 | Two | Dos\r", () => {
    ride_one_prompt("2 carried, 0 new")
    expect read_file("me.txt") == "5 | One | Uno\n4 | Two | Dos\n"
  })
}

const one_character = "Behind you | ¡Atr\u{e1}s!\n"
const combining = "Behind you | ¡Atra\u{301}s!\n"

test "a phrase keeps its level however its accent is encoded" with scenarios {
  (listed, saved) = each((combining, one_character), (one_character, combining))
  with_progress(listed, "5 | {saved}", () => {
    ride_one_prompt("1 carried, 0 new")
    expect read_file("me.txt") == "6 | {one_character}"
  })
}

test "a capital, a missing accent or a full-width letter makes a new phrase" with scenarios {
  call = each("¡Atras!", "¡atrás!", "¡Ａtrás!")
  with_progress("Behind you | {call}", "5 | {one_character}", () => {
    expect screen(launch(carry_on)).contains("0 carried, 1 new")
  })
}

test "a file with both forms of an accent lists that phrase twice" with scenarios {
  with_phrases(one_character + combining, () => {
    expect refusal_of(carry_on).ends_with("\"p.txt\": line 2: this phrase is listed twice\n")
    expect screen(launch("p.txt")).contains("0 of 2 phrases")

    write_file("p.txt", one_character)
    write_file("me.txt", "5 | {one_character}2 | {combining}")
    expect refusal_of(carry_on)
      == "drill: can't use the progress file: \"me.txt\": line 2: this phrase is listed twice\n"
  })
}
