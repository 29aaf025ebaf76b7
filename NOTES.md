# Notes

## Open questions
- Should a Space in the first moment of a ride be ignored? With carried phrases the first prompt is a repeat, so a starting Space that's held or pressed twice marks it as missed, and it's saved at the level that it then earns. For now it counts, since rule 7 loses no miss.
- Should a failed save turn the exit code into 1 after a signal such as SIGTERM too? For now the program says what failed and exits by the signal, as it always has for the report. After Ctrl-C it exits with 1.

## Rules that must always hold
1. I'm never shown two prompts at once.
2. A prompt is never cut off: I get all of its time and all of its text, and it's over before the session ends.
3. If I'm taught a phrase, I get its first repeats before the session ends, whatever I miss.
4. A phrase that I miss goes back to the shortest gap and the longest answering time.
5. A phrase that I get right waits longer and gives me less time, until it's at the last level. Within a session, it never comes back early.
6. I don't see the call until my time to answer is up.
7. My tutor gets every miss that I marked, against the right phrase, however I end the session.
8. Every line of my file is taken as a phrase, refused by its number, or skipped as blank or as a comment. A comment begins with a `#` that isn't followed directly by a digit, 0 to 9.
9. Checking my report file never changes or loses an earlier report.
10. However I end a ride, each phrase's saved level is the one that my recorded answers give it, and no other phrase's progress is lost or changed.
11. Carried phrases never cost a new phrase its first repeats.

## Other rules
- A phrase's first repeats are two, and they outrank a late miss. So a phrase that's missed in about the last minute may not come back, and the report then lists it as still being missed.
- The lowest level goes first even when a few hard phrases fill the session. Phrases that were going well may then wait up to the end, however overdue.
- Without `--progress`, each session starts afresh from the top of the file. The tutor chooses which new phrases are practiced by reordering it.
- The room for first repeats is judged on the safe side, so a phrase that could just have been squeezed into the last three minutes may be left out.
- A session ends as soon as nothing more fits, which can be minutes early with few phrases. Rests aren't filled with extra repeats, since that would shorten the gaps.
- Space does nothing during an introduction or a rest, or for a repeat that hasn't been on the screen yet. A miss can't be taken back, and doesn't shorten its prompt. It can be marked during a pause.
- The clock stands still during a pause, while the program is suspended, while the terminal takes no output, and while the window is too small for the whole prompt. That time doesn't count toward the session's minutes.
- The clock moves in beats of a tenth of a second, and a prompt's time starts at the beat that first draws it. So a session can take a tenth of a second longer for each prompt and rest. The beat in which the clock starts or goes on again counts in full, and after a suspension that's a quarter of a second.
- During a rest or a pause, q ends the session at once. Pausing cancels an earlier q.
- Only the player's second q, a q during a pause, Ctrl-C, a signal or a closed terminal can cut a prompt short. That prompt is left out of the report, unless it was marked as missed.
- Keys that are typed while the terminal takes no output act once it does again. A freeze isn't noticed unless it holds up a change of the screen for more than a quarter of a second. A connection that buffers the output, as ssh does, hides a freeze until its buffer is full.
- A session that's stopped before anything is recorded leaves no report. No draft is saved along the way, so a power cut or an outright kill may lose the report.
- A report is never added to the file of phrases. One that can't be saved at the end, or whose file is then kept locked for 2s, is still printed.
- A report file that may be written but not read is refused too, and so is a named pipe, since a report can't be added to either. A stream such as /dev/stderr will do. Free space isn't checked.
- If the report file doesn't exist yet, the check makes a hidden file beside it for a moment. An outright kill just then can leave that behind.
- A bad line stops the program before the session starts, and is named by its number. A phrase can't contain `|`. Runs of spaces become one, and invisible control characters are dropped, as is anything invisible at the start of a line. Only then is a line judged to be a comment. Any other invisible character, such as a zero-width space, is kept, so one between a `#` and its digit makes a comment.
- The longest session is a day, since the whole of it is planned again at each miss.
- The exit code is 0 after a session, 1 if the terminal, the report or saving the progress failed, 2 for a bad option or file, and 130 after Ctrl-C.

With `--progress`:
- The progress file has no comments, so a line that begins with `#` is a bad line. A save writes every line in its cleaned form, and drops the blank ones.
- Time between sessions isn't measured. A carried phrase's first prompt can come at once, and counts as having waited no time.
- Repeats of one level that are due at the same moment go in the order of the file of phrases.
- The status line and the plan count carried phrases as they do introduced ones, and the timeline shows their prompts as repeats.
- Progress is saved whenever a report would be, unless no repeat was recorded. So a power cut or an outright kill loses that ride's progress, but not what was saved before.
- The file is read again as it's saved. So the tutor's edits during a ride are kept, except for the phrases that were asked, and a file that was removed is begun afresh.
- If sessions overlap, neither undoes the other's work, and the later to end wins for a phrase that both asked. Sessions that end while a third is saving take their turns in any order.
- If either the progress or the report can't be saved, the other still is, and the report is printed. A progress file that has gone bad during the ride is left alone, as such a failure, and so is one that another session keeps busy for 2s.
- If the progress file's disk hangs, the report is saved, but the program waits for the disk before it prints it.
- A progress file has to be a regular file, in a folder that can be written, so /dev/null and pipes are refused. One that's only busy is accepted. The check makes a hidden file beside it for a moment.
- In the report, ties keep the order of the file of phrases.
