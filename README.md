# Hands Free Phrase Drill
This program is a timed prompter for a soccer player who is learning the team's calls on an exercise bike. The screen shows a situation, counts down while the player speaks, and then reveals the call. Phrases come back at growing intervals with less time to answer, and the session ends with a report for the tutor.

## A first ride
Run these in a terminal, from this folder. They build the program, and open a ten-minute session with the sample file of Spanish calls.

    stet build
    tmp/main phrases/spanish.txt --minutes 10

Press Space to start, and say each call aloud before it appears. If you miss one, press Space again. When the session ends, its report is printed and added to drill-reports.txt.

A session lasts up to 20 minutes, unless `--minutes` gives another number from 2 to 1440, or the player changes it from the saddle. Use a large terminal font, since the layout shrinks to fit.

| Key | What it does |
|-|-|
| Space | Starts the session. From one second in, it marks the phrase on the screen as missed. A phrase that isn't marked counts as said. |
| p | Pauses and resumes. |
| q | Finishes after this prompt. Press it again, or Ctrl-C, to stop at once. It also stops at once during a pause or a rest. |
| + or = | Adds a minute to this session. |
| - | Takes a minute off. |

The length can be changed on the first screen, in a prompt, in a rest or in a pause, but not while the status line says "LAST ONE". The time left and the plan change at once, and the report gives the length as it stood at the end. In a rest the next prompt is chosen afresh, so it may start at once, or the session may end.

The status line says "Can't lengthen" or "Can't shorten", and nothing changes, if the length would leave 2 to 1440 minutes, or if it would be too short for the time already ridden, the prompt on the screen or the first repeats of a phrase that was taught.

## For the tutor
Write a UTF-8 text file with a phrase on each line. They are introduced from the top, at about one a minute.

    # Lines like this one are skipped, and so are blank ones.
    An opponent is closing in behind your teammate | ¡Cuidado, atrás!
    Your teammate has the ball and nobody is near | ¡Solo!
    #9 is unmarked | ¡Al nueve!

A `#` that's followed directly by a digit is a shirt number, and its line is read like any other. So a comment that starts with a digit needs a space after its `#`, as in `# 10 calls for defenders`.

A line can end with LF, CR LF, a lone CR, a vertical tab, a form feed, U+0085, U+2028 or U+2029, and line numbers in messages count them all. The same goes for the progress file, which is saved with LF.

The report is printed at the end, and added to drill-reports.txt in the current folder, or to the file that `--report` names. It's headed by the local date and time of the Space that started the ride. It gives each phrase's answers in order, starting with those that are still being missed.

    Missed, then said
      ¡Solo!  (Your teammate has the ball and nobody is near)
          ✗ ✓ ✓   missed 1 of 3, now 5s to answer

A report file that can't be written is refused before the first screen, with the reason: its folder is missing, it's a folder, or writing isn't permitted. One that's only locked is accepted. The file isn't created until there's a report to put in it.

## Carrying on from the last ride
    tmp/main phrases/spanish.txt --progress me.txt

With `--progress`, that file remembers each phrase's level. It's UTF-8 text that the tutor can edit, with a line for each phrase that has ever been asked. A missing or empty file means no progress yet, and blank lines are skipped.

    3 | Man on | ¡Cuidado!

The number, 1 to 6, is the level of the phrase's next repeat. A phrase is *carried* if a line has its situation and call, and any other is new. Text that Unicode calls canonically equivalent is the same text, so it doesn't matter how an accent is encoded. Capitals, a missing accent and full-width letters make a different phrase. The first screen says how many there are of each.

After a ride, the phrases that were asked get their new levels and move to the end, in order of their last repeats. Every other line stays, even if its phrase isn't in today's file. A phrase that was only introduced is new next time.

When any phrase is carried, the report's "Phrases" line counts only new ones, and a "Carried" line follows it. A carried phrase also shows its answering time at the start, as in `was 5s, now 4s to answer`, or is listed under "Carried, but not asked".

These are refused before the first screen, with the file's name and the reason:
- a progress file that can't be read or saved;
- one that's also the file of phrases or the report file, even if it doesn't exist yet;
- a bad line in it, or a phrase that's listed twice in it or in the file of phrases, by the later line's number.

## The schedule
A new phrase is shown with its call for 7s. A repeat counts down, and then shows the call for 4s. Every prompt ends with a blank second, in which a late Space still counts.

| Level | 1 | 2 | 3 | 4 | 5 | 6 |
|-|-|-|-|-|-|-|
| Gap before the repeat, at least | 15s | 30s | 1m | 2m | 4m | 8m |
| Time to answer | 7s | 6s | 5s | 4s | 3s | 2s |

- A new phrase starts at level 1, goes up a level each time it's said, and goes back to level 1 when it's missed. A phrase that's said also waits at least as long as it just did.
- Of the repeats that are due, the lowest level goes first, and then the one that has been due longest. If none is due, a carried phrase is brought in, or else a new one is introduced. Failing that, the player rests.
- A carried phrase isn't introduced, and is owed no repeats. It starts with a repeat at its saved level. Of those that fit, the lowest level goes first, and then the earliest line of the progress file. After three of them since the last introduction, or the start, the first new phrase goes ahead if it fits.
- A new phrase is owed its first two repeats. No prompt starts unless it ends in time and leaves each phrase that's then owed a repeat enough room: its own gaps, and 12s for every repeat that's owed to any phrase. The gap between its two is taken to be as long as it would be if the first had waited for all the others.

The timeline at the bottom of the screen shows the whole plan, and is rearranged at each miss and each change of length.

## What's proved, and what's tested
Stet's compiler proves the claims that are written in the code, and tests try the rest on examples. These two commands check them all.

    stet prove --thorough
    stet test --thorough --scripts

The proofs hold for any number of phrases, any length, any carried levels and any misses, and whenever the player pauses, finishes or changes the length. Each rule below is followed by how much of it is proved.

**Prompts never overlap.** This is proved.

**A prompt is never cut off.**
- It's proved that a prompt ends within the session, and gets all of its time unless the player stops it. Neither a miss, a pause nor a change of length takes it away, and q does so only after another q or in a pause.
- It's proved that the clock never runs ahead of real time, as measured in beats of a tenth of a second. It stands still in a pause, while the prompt is judged too large for the window, and while the terminal is judged frozen.
- It's only tested that the window's size is judged rightly, that a freeze is noticed, and that no key takes away room that a prompt needs in the window.

**A phrase that's taught gets its first two repeats.**
- It's proved that in a session that runs to its end, every phrase that was introduced has been asked at least twice, however many were carried. If its length isn't changed first, a session begins at once, with a carried phrase if there is one.
- It's only tested that the session goes on while more prompts fit, when no first repeat is owed, and that carried and new phrases take their turns.

**A missed phrase goes back to the shortest gap and the longest answering time.**
- It's proved that its next repeat has the longest answering time. That repeat starts 15s after the missed prompt ends, unless other prompts go first or the length changes after that.
- How many other prompts go first is only tested. A phrase that's missed late in the session may not come back at all.

**A phrase that's said waits longer, and gets less time.** This is proved, up to the last level. It's also proved that the phrase waits at least as long as it just did, and that within a session no repeat comes early.

**The call is hidden until the time to answer is up.** It's proved that a repeat has the situation and the countdown for all of the answering time, and the call only for the 4s after that. It's also proved that a rest shows no phrase.

**The tutor gets every miss, against the right phrase.**
- It's proved that only Space marks a miss, and never in the first second. The miss goes against the phrase that's showing, and can't then be lost from the session's record. The report is made from a count of each phrase's misses that matches that record.
- It's only tested that Space is ignored just in the first second, in an introduction or a rest, and for a repeat that hasn't been on the screen yet. So is which repeat it marks during a freeze, in a window that's too small, or straight after a +.

**Each phrase's saved level is the one that its answers give it.**
- It's proved that a carried phrase is first asked at its saved level. Each phrase that was asked gets the level that its last answer leads to, and merging those levels into the saved ones loses, adds or changes no other.
- Finding which phrases are carried is only tested, and so are the order of the lines and sessions that overlap.

**The report and the levels are saved however the ride ends,** short of a power cut or an outright kill.
- The compiler checks that, while the ride is on the screen, nothing is sent to standard output by a write that blocks the whole program.
- It's only tested that a signal then ends the ride in time, and that the report and the levels are saved.

**Checking the files before a ride never harms them.**
- It's proved that the check of the report file never asks to add to a file, or to replace, remove, rename or cut one, and that the check of the progress file finishes no save.
- It's only tested that Stet's library then leaves the disk as it was.

**The length changes only as the player asks.**
- It's proved that only +, = and - change the length. Without them a session keeps its length, and never reconsiders its next prompt.
- It's proved that a change is exactly a minute, that one that's refused changes nothing, and that a change doesn't end a pause. Unless the status line says "LAST ONE", a minute can always be added up to 1440, or taken off down to 2 if the schedule finds room.
- It's only tested that room is judged as "The schedule" says, that the plan follows the new length, and that a refusal is shown.

**The report is dated by the Space that started the ride.**
- It's proved that a session keeps the moment that it was given at its start, and records no answer before that.
- It's only tested that this is the moment of the Space, and that the report's heading gives it.

**Each line of the tutor's file is taken as a phrase, refused by its number, or skipped as blank or as a comment.** This is only tested.

**Neither the kind of line ending nor the encoding of an accent changes a phrase or its level.** This is only tested.

Three gaps are shared by all of the rules, and are only tested:
- **The keys.** The proofs say what a miss, a pause, a q or a change of length does to the session. They don't say that each key is read whenever it should be, or that the code for the keys and the screen does nothing besides, such as ending a prompt or a pause, or moving the clock. Ctrl-C and signals end the session from outside.
- **What's shown.** The proofs end at the words and numbers that are handed over. It's proved that a prompt which fits is placed wholly inside its area, but not that all of its text is drawn. Nothing is proved about the text of the status line or the report, including the length that they give.
- **The files.** Nothing is proved about reading the options, the phrases or the progress file, about which files are refused, or that the report and the levels are saved on every way out.

The tests cover where those proofs stop:
- The schedule is compared with a plain model, which checks which of the prompts that fit goes next, and which changes of length are refused.
- A player who sees only the terminal rides the whole program in simulation, with generated misses, pauses, changes of length, small windows, freezes and ways of ending. The saved report and levels have to match their own notes.
- A ride is shut down after generated keys, signals and thaws on a terminal that has frozen, even partway through a write.
- The screen is read back at many sizes, and after each key in the tightest window of each width. Each large digit is compared with a picture.
- Each kind of report file is tried in folders with and without permission, and while another session saves.
- Progress is saved while other sessions end and start, and with files that go bad, locks, signals, and disks that are full or have hung. A script ends two sessions on a file of 100,000 lines.
- Both files are read with generated line endings, and each character is compared with its other Unicode forms.
- The file of phrases, the options and the timeline have tests of their own, and scripts ride, freeze, suspend and shut down the built program in real time.

Nothing is proved about panics. Indexes and arithmetic that aren't proved safe are checked at run time.

## The code
| In src/ | What it has |
|-|-|
| lines.stet, phrase.stet | The rules for a line and for a phrase, which both files share |
| deck.stet | Reading the tutor's file |
| progress.stet | The progress file's lines, and what a ride changes in them |
| pace.stet | The levels, and the stages of a prompt |
| planner.stet | Choosing the next prompt |
| drill.stet | A session's run of prompts, and the claims about it |
| session.stet | The clock, pausing, marking a miss and changing the length |
| view.stet | The keys and the screen |
| layout.stet | Which parts of the screen have room, and where they go |
| poster.stet, timeline.stet | The middle of the screen and the plan below it, helped by large_digits.stet and clock_text.stet |
| sighting.stet | Whether the player has seen the current prompt |
| freeze.stet | Noticing that the terminal has stopped taking output |
| interruptible.stet | Letting a signal end any wait for the terminal |
| report.stet | The report's text |
| report_file.stet, progress_file.stet | Checking and saving each of those files, helped by trial.stet |
| setup.stet | Reading the files before a ride, and the refusals |
| saving.stet | Saving the report and the levels side by side |
| full_screen.stet | Taking over the terminal, and putting it back |
| main.stet | The options, and the steps of a run: setting up, riding, saving and printing the report |
| model.tests | The plain model of the schedule |
| main.tests, whole_program/ | Tests that run the whole program in simulation, with a file for each subject |
| whole_program/support/ | Their helpers: the simulated machine, sample files, the terminal's picture, a terminal that can freeze, the ways out of a ride, and a simulated player |

The scripts in test/ run the built program on a real pseudo-terminal.
