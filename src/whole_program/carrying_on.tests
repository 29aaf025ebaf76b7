// Rides that start from the levels of an earlier one.
import tasks
import server/scenarios { read_file }
import ./support/freezer { Freezer, Intake }
import ./support/machine { carry_on, launch, ride_for, undated_report, with_phrases, with_progress }
import ./support/monitor { screen }
import ./support/prompt_log { prompts_of }
import ./support/samples { numbers, two_at_three }

with Freezer = Intake {}

test "the first screen counts carried phrases, and the timeline has them as repeats"
    with scenarios {
  with_progress(numbers(3), two_at_three, () => {
    expect not screen(launch("p.txt")).contains("carried")
    program = launch("{carry_on} --minutes 2")
    for words in [
      "0 of 3 phrases",
      "2 carried, 1 new",
      "Plan: 3 phrases",
      " {"•".repeat(13)}+++++·",
    ] {
      expect screen(program).contains(words)
    }

    // The Space that starts the ride isn't also a miss.
    program.type_text(" ")
    _ = tasks.sleep(1s)
    expect screen(program).contains("CALL IT") and not screen(program).contains("carried")
  })
}

test "a first ride is as it is without the option, and the next carries on from it" with scenarios {
  with_phrases(numbers(3), () => {
    plain = ride_for(0s, "p.txt --minutes 2 --report plain.txt")
    expected = prompts_of(plain, 2)
    first = launch("{carry_on} --minutes 2 --report first.txt")
    expect screen(first).contains("0 carried, 3 new")
    first.type_text(" ")
    expect prompts_of(first, 2) == expected and first.exit_code() == 0
    expect undated_report("first.txt") == undated_report("plain.txt")
    expect undated_report("first.txt").contains("Not reached\n  Tres  (Three)\n")
    expect read_file("me.txt") == "3 | One | Uno\n3 | Two | Dos\n"

    second = ride_for(0s, "{carry_on} --minutes 2")
    expect prompts_of(second, 2, last: "Three") == ["One 0:00 5s", "Two 0:10 5s", "Three 0:20 new"]
    expect screen(second).contains("2 of 3 phrases")
    _ = tasks.sleep(9s)
    expect prompts_of(second, 2) == ["Three 0:43 7s", "Three 1:25 6s"] and second.exit_code() == 0
    expect read_file("me.txt") == "4 | One | Uno\n4 | Two | Dos\n3 | Three | Tres\n"
    expect undated_report() == """
      Time:     1:36 of 2:00
      Phrases:  1 of 1 introduced
      Carried:  2 of 2 asked
      Repeats:  4 asked, 0 marked as missed

      Never missed
        Uno  (One)
            ✓   missed 0 of 1, was 5s, now 4s to answer
        Dos  (Two)
            ✓   missed 0 of 1, was 5s, now 4s to answer
        Tres  (Three)
            ✓ ✓   missed 0 of 2, now 5s to answer


      """
  })
}

test "carried and new phrases take turns, and are saved in order of their last repeats"
    with scenarios {
  saved = "4 | Five | Cinco\n6 | One | Uno\n1 | Four | Cuatro\n4 | Two | Dos\n6 | Six | Seis\n"
  with_progress(numbers(7), saved, () => {
    program = ride_for(0s, "{carry_on} --minutes 5")
    expect prompts_of(program, 5, last: "Six") == [
      "Four 0:00 7s", "Five 0:12 4s", "Two 0:21 4s", "Three 0:30 new", "One 0:38 2s",
      "Four 0:45 6s", "Three 0:56 7s", "Six 1:08 2s",
    ]
    program.type_text("q")
    expect program.wait_for_exit(8s) == 0
    text = undated_report()
    expect text.contains("Phrases:  1 of 2 introduced\nCarried:  5 of 5 asked\n")
    expect text.ends_with("Not reached\n  Siete  (Seven)\n\n")
    expect read_file("me.txt") == """
      5 | Five | Cinco
      5 | Two | Dos
      6 | One | Uno
      3 | Four | Cuatro
      2 | Three | Tres
      6 | Six | Seis

      """
  })
}

test "a carried phrase that's missed is saved at the level that it climbs back to" with scenarios {
  with_progress(numbers(1), "6 | One | Uno\n", () => {
    program = ride_for(0s, "{carry_on} --minutes 2")
    expect prompts_of(program, 2, last: "One") == ["One 0:00 2s"]
    _ = tasks.sleep(1s)
    program.type_text(" ")
    _ = tasks.sleep(7s)
    expect prompts_of(program, 2) == ["One 0:22 7s", "One 1:04 6s"]
    expect undated_report().contains("✗ ✓ ✓   missed 1 of 3, was 2s, now 5s to answer")
    expect read_file("me.txt") == "3 | One | Uno\n"
  })
}
