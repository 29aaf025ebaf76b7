# Notes

## Open questions
None.

## Rules that must always hold
1. I'm never shown two prompts at once.
2. A prompt is never cut off: I get all of its time and all of its text, and it's over before the session ends.
3. If I'm taught a phrase, I get its first repeats before the session ends, whatever I miss.
4. A phrase that I miss goes back to the shortest gap and the longest answering time.
5. A phrase that I get right waits longer and gives me less time, until it's at the last level. Within a session, it never comes back early.
6. I don't see the call until my time to answer is up.
7. My tutor gets every miss that I marked, against the right phrase, however I end the session.
8. Every line of my file is taken as a phrase, refused by its number, or skipped as blank or as a comment. A comment begins with a `#` that isn't followed directly by a digit, 0 to 9.
9. Checking my report file never changes or loses an earlier report.
10. However I end a ride, each phrase's saved level is the one that my recorded answers give it, and no other phrase's progress is lost or changed.
11. Carried phrases never cost a new phrase its first repeats.
12. The length that I see, and that my tutor reads, is the one that I started with, changed by exactly the presses that were carried out.
13. If I never press `+`, `=` or `-`, my ride is as it would be without those keys.
14. Short of a power cut or an outright kill, my report and levels are saved however the ride ends.
15. The kind of line ending, and the way that an accent is encoded, never change which phrases I get or their levels.
16. Unless it stops the ride, no key hides a prompt that my window was showing whole.

## Other rules
- A phrase's first repeats are two, and they outrank a late miss. So a phrase that's missed in about the last minute may not come back, and the report then lists it as still being missed.
- The lowest level goes first even when a few hard phrases fill the session. Phrases that were going well may then wait up to the end, however overdue.
- Without `--progress`, each session starts afresh from the top of the file. The tutor chooses which new phrases are practiced by reordering it.
- The room for first repeats is judged on the safe side, so a phrase that could just have been squeezed into the last three minutes may be left out.
- A session ends as soon as nothing more fits, which can be minutes early with few phrases. Rests aren't filled with extra repeats, since that would shorten the gaps.
- Space marks no miss until the session's clock has reached one second, so a double press at the start is harmless. Nor does it during an introduction or a rest, or for a repeat that hasn't been on the screen yet. A miss can't be taken back, and doesn't shorten its prompt. It can be marked during a pause.
- The clock stands still during a pause, while the program is suspended, while the terminal takes no output, and while the window is too small for the whole prompt. That time doesn't count toward the session's minutes.
- The clock moves in beats of a tenth of a second, and a prompt's time starts at the beat that first draws it. So a session can take a tenth of a second longer for each prompt and rest. The beat in which the clock starts or goes on again, or in which a `+` starts a prompt, counts in full. After a suspension or a long wait for the plan, that's a quarter of a second.
- The key help has one row, and is cut short in a window that's too narrow for it.
- During a rest or a pause, q ends the session at once. Pausing cancels an earlier q.
- Only the player's second q, a q during a pause, Ctrl-C, a signal or a closed terminal can cut a prompt short. That prompt is left out of the report, unless it was marked as missed.
- Keys that are typed while the terminal takes no output act once it does again, and so does Ctrl-Z. A signal doesn't wait for that. A freeze isn't noticed unless it holds up a change of the screen for more than a quarter of a second. A connection that buffers the output, as ssh does, hides a freeze until its buffer is full.
- A session that's stopped before anything is recorded leaves no report. No draft is saved along the way, so a power cut or an outright kill may lose the report.
- A second SIGINT, or a signal that isn't caught, counts as an outright kill. SIGTERM, SIGHUP, SIGINT and SIGQUIT are caught.
- A report is never added to the file of phrases. One that can't be saved at the end, or whose file is then kept locked for 2s, is still printed.
- A report file that may be written but not read is refused too, and so is a named pipe, since a report can't be added to either. A stream such as /dev/stderr will do. Free space isn't checked.
- If the report file doesn't exist yet, the check makes a hidden file beside it for a moment. An outright kill just then can leave that behind.
- A bad line stops the program before the session starts, and is named by its number. A phrase can't contain `|`. Runs of spaces become one, and invisible control characters are dropped, as is anything invisible at the start of a line. Only then is a line judged to be a comment. Any other invisible character, such as a zero-width space, is kept, so one between a `#` and its digit makes a comment.
- Phrases are shown, reported and saved in Unicode's composed form, NFC, whichever form their file has.
- The longest session is a day, since the whole of it is planned again at each miss and each change of length.
- The exit code is 0 after a session, 1 if the terminal, the report or saving the progress failed, 2 for a bad option or file, and 130 after Ctrl-C. After a signal, the program exits by that signal even if a save failed. After Ctrl-C, a failed save exits with 1.

With `+`, `=` and `-`:
- A prompt's full time and a phrase's first repeats outrank `-`. A player who has to leave presses q.
- A `-` is also refused if it would put the end before the time that has already been ridden.
- During a prompt, a `-` is carried out just if that prompt could have started under the new length. That's judged as if it will be said, even once it's marked as missed. In a rest, it's carried out if a prompt still fits or no repeat is owed.
- A paused rest in which nothing more fits goes on until the player resumes. The screen says "NOTHING MORE FITS", and a `+` can still take the `-` back.
- A prompt that a `+` starts in a paused rest is shown at once, and its time starts when the player resumes. It then holds the length as any other prompt does.
- A refusal takes the place of the count of phrases, beside any "PAUSED". Its two seconds are real ones, so they pass in a pause too. A press that's carried out clears it.
- While the status line says "LAST ONE", the keys show no refusal, and the key help leaves them out.
- In a window under 60 columns, their help has a row of its own, and is left out while the prompt or the timeline needs that row.

With `--progress`:
- The progress file has no comments, so a line that begins with `#` is a bad line. A save writes every line in its cleaned form, and drops the blank ones.
- A progress file that has one phrase in two equivalent forms is refused until one of those lines is removed, even if an earlier version wrote it.
- Time between sessions isn't measured. A carried phrase's first prompt can come at once, and counts as having waited no time.
- With short rides and many misses, a known phrase can go many rides unasked.
- Repeats of one level that are due at the same moment go in the order of the file of phrases.
- The status line and the plan count carried phrases as they do introduced ones, and the timeline shows their prompts as repeats.
- Progress is saved whenever a report would be, unless no repeat was recorded. So a power cut or an outright kill loses that ride's progress, but not what was saved before.
- A save doesn't update other hard links to the progress file.
- The file is read again as it's saved. So the tutor's edits during a ride are kept, except for the phrases that were asked, and a file that was removed is begun afresh.
- If sessions overlap, neither undoes the other's work, and the later to end wins for a phrase that both asked. Sessions that end while a third is saving take their turns in any order.
- If either the progress or the report can't be saved, the other still is, and the report is printed. A progress file that has gone bad during the ride is left alone, as such a failure, and so is one that another session keeps busy for 2s.
- If the progress file's disk hangs, the report is saved, but the program waits for the disk before it prints it.
- A progress file has to be a regular file, in a folder that can be written, so /dev/null and pipes are refused. One that's only busy is accepted. The check makes a hidden file beside it for a moment.
- In the report, ties keep the order of the file of phrases.
