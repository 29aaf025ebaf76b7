# Notes

## Open questions
None.

## Rules that must always hold

### Prompts
1. I'm never shown two prompts at once.
2. A prompt is never cut off: I get all of its time and all of its text, and it's over before the session ends. Unless it stops the ride, no key hides a prompt that my window was showing whole.
3. I don't see the call until my time to answer is up.

### The schedule
4. If I'm taught a phrase, I get its first repeats before the session ends, whatever I miss and however many phrases are carried.
5. A phrase that I miss goes back to the shortest gap and the longest answering time.
6. A phrase that I get right waits longer and gives me less time, until it's at the last level. Within a session, it never comes back early.
7. The length that I see, and that my tutor reads, is the one that I started with, changed by exactly the presses that were carried out.

### The files
8. Short of a power cut or an outright kill, my ride is saved however it ends. My tutor gets every miss that I marked, against the right phrase, and each phrase's saved level is the one that my recorded answers give it. No other phrase's progress is ever lost or changed.
9. Checking my report file never changes or loses an earlier report.
10. Every line of my file is taken as a phrase, refused by its number, or skipped as blank or as a comment. A comment begins with a `#` that isn't followed directly by a digit, 0 to 9.
11. The kind of line ending, and the way that an accent is encoded, never change which phrases I get or their levels.

## Other rules

### The schedule
- A phrase's first repeats outrank a late miss. So a phrase that's missed in about the last minute may not come back, and the report then lists it as still being missed.
- A few hard phrases can fill the session. Phrases that were going well may then wait up to the end, however overdue. With short rides and many misses, a carried phrase can go many rides unasked.
- Repeats of one level that are due at the same moment go in the order of the file of phrases.
- The room for first repeats is judged on the safe side, so a phrase that could just have been squeezed into the last three minutes may be left out.
- A session ends as soon as nothing more fits, which can be minutes early with few phrases. Rests aren't filled with extra repeats, since that would shorten the gaps.
- Without `--progress`, each session starts afresh from the top of the file. The tutor chooses which new phrases are practiced by reordering it.
- Time between sessions isn't measured. A carried phrase's first prompt can come at once, and counts as having waited no time.

### The clock
- Time in which the clock stands still doesn't count toward the session's minutes. It also stands still while the program is suspended.
- A prompt's time starts at the beat that first draws it. So a session can take a tenth of a second longer for each prompt and rest. The beat in which the clock starts or goes on again, or in which a `+` starts a prompt, counts in full. After a suspension or a long wait for the plan, that's a quarter of a second.

### Missing, pausing and finishing
- The first second, in which Space marks no miss, is measured on the session's clock.
- A miss can't be taken back. It can be marked during a pause.
- Pausing cancels an earlier q. A capital P or Q does the same as a small one.
- Besides a q that stops at once, only Ctrl-C, a signal or a closed terminal can cut a prompt short. That prompt is left out of the report, unless it was marked as missed.

### Changing the length
- During a prompt, a `-` is carried out just if that prompt could have started under the new length. That's judged as if it will be said, even once it's marked as missed. In a rest, it's carried out if a prompt still fits or no repeat is owed.
- A paused rest in which nothing more fits goes on until the player resumes. The screen says "NOTHING MORE FITS", and a `+` can still take the `-` back.
- A prompt that a `+` starts in a paused rest is shown at once, and its time starts when the player resumes. It then holds the length as any other prompt does.
- A refusal takes the place of the count of phrases, beside any "PAUSED". Its two seconds are real ones, so they pass in a pause too. A press that's carried out clears it.
- While the status line says "LAST ONE", the keys show no refusal, and the key help leaves them out.

### The screen
- The key help has one row, and is cut short in a window that's too narrow for it.
- With `+`, `=` and `-`, the help takes 58 columns, and the screen has a margin of one on each side. So in a window under 60 columns their help has a row of its own, and is left out while the prompt or the timeline needs that row.
- The status line and the plan count carried phrases as they do introduced ones, and the timeline shows their prompts as repeats.

### A frozen terminal
- Keys that are typed while the terminal takes no output act once it does again, and so does Ctrl-Z. A signal doesn't wait for that.
- A freeze isn't noticed unless it holds up a change of the screen for more than a quarter of a second. A connection that buffers the output, as ssh does, hides a freeze until its buffer is full.

### Reading lines
- A phrase can't contain `|`.
- Runs of spaces become one, and invisible control characters are dropped, as is anything invisible at the start of a line. Only then is a line judged to be a comment. Any other invisible character, such as a zero-width space, is kept, so one between a `#` and its digit makes a comment.
- Phrases are shown, reported and saved in Unicode's composed form, NFC, whichever form their file has.
- The progress file has no comments, so a line that begins with `#` is a bad line.

### Checking the files before a ride
- Only the first fault is named. The file of phrases comes first, then the report file and then the progress file, and within a file it's the earliest bad line.
- The report file can't be the file of phrases. One that may be written but not read is refused too, and so is a named pipe, since a report can't be added to either. A stream such as /dev/stderr will do. Free space isn't checked.
- A progress file has to be a regular file, in a folder that can be written, so /dev/null and pipes are refused. One that's only busy is accepted.
- For a moment, the check makes a hidden file beside the progress file, and beside a report file that doesn't exist yet. An outright kill just then can leave that behind.

### The report
- Ties keep the order of the file of phrases.
- The date is in UTC if the machine's time zone is unknown.

### Saving a ride
- A session that's stopped before anything is recorded leaves no report. Progress is saved whenever a report would be, unless no repeat was recorded.
- No draft is saved along the way. So a power cut or an outright kill may lose that ride's report and progress, but not the progress that was saved before.
- If either the progress or the report can't be saved, the other still is, and the report is printed. A file that another program keeps locked for 2s counts as such a failure. So does a progress file that has gone bad during the ride, which is left alone.
- If the progress file's disk hangs, the report is saved, but the program waits for the disk before it prints it.
- The progress file is read again as it's saved. So the tutor's edits during a ride are kept, except for the phrases that were asked, and a file that was removed is begun afresh.
- A save writes every line of the progress file in its cleaned form, and drops the blank ones. It doesn't update other hard links to the file.
- If sessions overlap, neither undoes the other's work, and the later to end wins for a phrase that both asked. Sessions that end while a third is saving take their turns in any order.

### Signals and exit codes
- SIGTERM, SIGHUP, SIGINT and SIGQUIT are caught. A second SIGINT, or a signal that isn't caught, counts as an outright kill.
- The exit code is 0 after a session, 1 if the terminal, the report or saving the progress failed, 2 for a bad option or file, and 130 after Ctrl-C. After a signal, the program exits by that signal even if a save failed. After Ctrl-C, a failed save exits with 1.
