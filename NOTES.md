# Notes

## Open questions
None.

## Rules that must always hold
1. I'm never shown two prompts at once.
2. A prompt is never cut off: I get all of its time and all of its text, and it's over before the session ends.
3. If I'm taught a phrase, I get its first repeats before the session ends, whatever I miss.
4. A phrase that I miss goes back to the shortest gap and the longest answering time.
5. A phrase that I get right waits longer and gives me less time, until it's at the last level. Within a session, it never comes back early.
6. I don't see the call until my time to answer is up.
7. My tutor gets every miss that I marked, against the right phrase, however I end the session.
8. Every line of my file is taken as a phrase, refused by its number, or skipped as blank or as a comment. A comment begins with a `#` that isn't followed directly by a digit, 0 to 9.
9. Checking my report file never changes or loses an earlier report.
10. However I end a ride, each phrase's saved level is the one that my recorded answers give it, and no other phrase's progress is lost or changed.
11. Carried phrases never cost a new phrase its first repeats.

## Other rules
- A phrase's first repeats are two, and they outrank a late miss. So a phrase that's missed in about the last minute may not come back, and the report then lists it as still being missed.
- The lowest level goes first even when a few hard phrases fill the session. Phrases that were going well may then wait up to the end, however overdue.
- Without `--progress`, each session starts afresh from the top of the file. The tutor chooses which new phrases are practiced by reordering it.
- The room for first repeats is judged on the safe side, so a phrase that could just have been squeezed into the last three minutes may be left out.
- A session ends as soon as nothing more fits, which can be minutes early with few phrases. Rests aren't filled with extra repeats, since that would shorten the gaps.
- Space does nothing during an introduction or a rest, or for a repeat that hasn't been on the screen yet. A miss can't be taken back, and doesn't shorten its prompt. It can be marked during a pause.
- The clock stands still during a pause, while the program is suspended, while the terminal takes no output, and while the window is too small for the whole prompt. That time doesn't count toward the session's minutes.
- The clock moves in beats of a tenth of a second, and a prompt's time starts at the beat that first draws it. So a session can take a tenth of a second longer for each prompt and rest. The beat in which the clock starts or goes on again counts in full, and after a suspension that's a quarter of a second.
- During a rest or a pause, q ends the session at once. Pausing cancels an earlier q.
- Only the player's second q, a q during a pause, Ctrl-C, a signal or a closed terminal can cut a prompt short. That prompt is left out of the report, unless it was marked as missed.
- Keys that are typed while the terminal takes no output act once it does again. A freeze isn't noticed unless it holds up a change of the screen for more than a quarter of a second. A connection that buffers the output, as ssh does, hides a freeze until its buffer is full.
- A session that's stopped before anything is recorded leaves no report. No draft is saved along the way, so a power cut or an outright kill may lose the report.
- A report is never added to the file of phrases. One that can't be saved at the end, or whose file is then kept locked for 2s, is still printed.
- A report file that may be written but not read is refused too, and so is a named pipe, since a report can't be added to either. A stream such as /dev/stderr will do. Free space isn't checked.
- If the report file doesn't exist yet, the check makes a hidden file beside it for a moment. An outright kill just then can leave that behind.
- A bad line stops the program before the session starts, and is named by its number. A phrase can't contain `|`. Runs of spaces become one, and invisible control characters are dropped, as is anything invisible at the start of a line. Only then is a line judged to be a comment. Any other invisible character, such as a zero-width space, is kept, so one between a `#` and its digit makes a comment.
- The longest session is a day, since the whole of it is planned again at each miss.
- The exit code is 0 after a session, 1 if the terminal, the report or saving the progress failed, 2 for a bad option or file, and 130 after Ctrl-C.

With `--progress`:
- The progress file has a line such as `3 | Man on | ¡Cuidado!` for each phrase that has ever been asked, with the level of its next repeat. Lines go in order of their last repeat, oldest first. Blank lines are skipped, and a missing or empty file means no progress yet.
- A phrase is carried if a line has its situation and call, both cleaned as in the file of phrases. Any other phrase is new.
- A carried phrase isn't introduced, and is owed no repeats. Its first prompt is a repeat at its saved level, can come at once, and counts as having waited no time.
- When no repeat is due, a carried phrase is brought in: of those that fit, the lowest level, and then the earliest line of the progress file. After three of them since the last introduction or the start, the first new phrase goes ahead. If one kind has none that fits, the other is tried before resting.
- The first screen says how many phrases are carried and new. The status line and the plan count carried phrases as they do introduced ones, and the timeline shows their prompts as repeats.
- Progress is saved whenever a report would be, unless no repeat was recorded. Only phrases with a recorded repeat get a new level and move to the end, so one that was merely introduced is new next time.
- If sessions overlap, neither undoes the other's work, and the later to end wins for a phrase that both asked.
- If either the progress or the report can't be saved, the other still is, and the report is printed. A progress file that has gone bad during the ride is left alone, as such a failure.
- These are refused before the first screen, with the file's name and the reason, and nothing is changed: a progress file that can't be read or saved, or is also the file of phrases or the report file, even if it doesn't exist yet; a bad line in it; and a phrase that's listed twice in it or in the file of phrases, by the later line's number.
- When any phrase is carried, the report's "Phrases" line counts only new ones, and a "Carried" line follows it. A carried phrase that was asked also shows its answering time at the start, and the others go under "Carried, but not asked". Ties keep the order of the file of phrases.
