# Reviews

## 2027-01-07, at 3293a19
No bug was found.

### What was tried
On the built program, in a real terminal:
- `+`, `=` and `-` typed together, held, on the keypad, 2,000 at once and at both limits, on the first screen and in prompts and pauses. Taking a `-` back in a paused rest, a `-` after a `+` had started a prompt, Space around the first second, and refusals in windows from 61 down to 20 columns.
- Ending a ride that had a miss by q, by closing the terminal, by TERM and QUIT, and after Ctrl-Z by `kill`, `bg` and leaving the shell. The report and the level were saved each time.
- Progress files that were replaced, removed or cut short during the ride, or reached through a link, and ones with a byte-order mark, CR LF, or a level of 0 or of 20 digits. Report files that were streams, dangling links or had no last newline, or that became a folder.
- Arabic, Persian, Hindi, Thai, Japanese, emoji and control characters, in phrases that were carried from a progress file.

In a test that isn't committed, 1,600 random rides of up to 20 minutes had misses. Half had carried phrases, and half pressed `-` until it was refused. A missed phrase waited at most 43s, and failed to come back only if it was missed in the last 55s, as NOTES.md allows.

File permissions, frozen terminals and overlapping sessions were left to the project's own tests.

### For the owner to decide
Each of these follows README.md or NOTES.md, but could hurt a user.
1. **`-` can be refused with nearly four minutes left.** With phrases/spanish.txt, pressing `-` over and over at 0:20 gets no lower than "2:40 left". The worst in the random rides was 3:49. A player who is called early then has only q, and "Can't shorten" doesn't say so. This is the first open question in NOTES.md.
2. **A real miss in the first second counts as said.** With `5 | One | Uno` carried, a Space at 0.6s is ignored without a sign, the report says "Never missed", and level 6 is saved. The ticket asks for this, but that second is a third of the time to answer.
3. **A phrase can look the same and lose its level.** If the progress file has `Atrás` with a one-character `á`, and the file of phrases has an `a` and a combining accent, the first screen says "0 carried, 1 new".
4. **A shirt number in other digits is a comment.** `#９番がフリー | 九番！`, with the full-width 9 of a Japanese keyboard, is skipped without a word.
5. **A note added to the progress file during a ride costs that ride's levels.** After `# note` is added, the save fails with the line's number and exit code 1. The report is kept, but the levels have to be worked out from it by hand.
6. **A ride is saved only as it ends.** After SIGKILL, or a signal that isn't caught such as SIGUSR1, there's no report, and a miss that was marked is lost.

### What's called proved
In a scratch copy, these slips were made together, and all 101 claims were still proved. The committed code has none of them. README.md called them proved or didn't name the gap, and now says that they're only tested.
- A refused `-` ends the ride in the middle of a prompt, and a press that's carried out ends a pause.
- The keys that change the length aren't read on the first screen.
- Space is ignored straight after a change of length that started no prompt.
- A change of length on the first screen leaves the session with no prompts.

## 2027-01-07, at a801edc
Two bugs were found, both in rare situations. This review looked where the last one didn't.

### Bugs
1. **Ctrl-Z on a frozen terminal, and then a signal, loses the whole ride.**
   - Input: the file of phrases has `One | Uno`, and me.txt has `5 | One | Uno`. Run it with `--progress me.txt` from an interactive shell. Press Space, and 1.5s later Space and p, so that the screen says "MISSED" and "PAUSED". Stop the terminal's output with `tcflow(TCOOFF)`, as test/frozen.py does. Press Ctrl-Z, and 2s later send SIGTERM, as a shutdown would.
   - Right answer: a report with the miss, and `1 | One | Uno` in me.txt. Rules 7 and 10 hold however the ride ends, and NOTES.md excepts only a power cut or an outright kill. The same steps with q, or with no key, in place of Ctrl-Z save both.
   - What it did: it exited by SIGTERM 10s later. No report was saved or printed, and me.txt still had level 5. That happened on every try, and also with SIGHUP, and if the terminal thawed 7s after the signal. Without the pause, it happens if Ctrl-Z comes before the screen next changes. Closing the terminal in place of the signal saves both.
2. **In a narrow window, one q takes the prompt away, and the ride doesn't finish.**
   - Input: phrases/spanish.txt in a window of 36 columns and 6 rows. Press Space, and the first phrase is shown whole. Press q 2s later, without resizing.
   - Right answer: the prompt runs to its end, and the report lists it. README.md says that q "finishes after this prompt", and the window that held the prompt hasn't changed.
   - What it did: the key help grew to two rows, the prompt gave way to "Enlarge the window to go on.", and the clock stopped. It was still waiting 40s later, and a second q left no report. Of the windows with 18 to 63 columns and 5 to 10 rows, that phrase also goes at 37 by 6 and 19 by 8. At 36 by 6 and 19 by 8, p hides it too.

### What was tried
On the built program, on a pseudo-terminal:
- Freezes at each stage of a repeat, with Space, p, q, Ctrl-C, Ctrl-Z, a resize, signals or a closed terminal during them. Two signals in a row while the report's file was locked.
- 24 sessions that ended together on one progress file and one report file. Every level and report was kept.
- Six rides of 6 minutes in real time, three to a progress file, with random misses. The answering times, gaps, first repeats, reports and saved levels matched a record made from the screen.
- Each way of writing the options, pipes and redirections, hard links, file modes, names of 255 bytes, a limit on file size, time zones, and windows from 0 by 0 to 2,000 columns.
- Files of phrases with other line endings and encodings, or cut short. Pasted text, stray escape sequences and broken UTF-8 among the keys.
- Rides of 1440 minutes with up to 100,000 phrases, new or carried. The slowest miss took 0.9s to show, and the slowest save 1.7s.

In a test that isn't committed, progress was carried through 60 rides in a row, with 20 or 100 phrases, rides of 2 to 20 minutes, and up to 40% missed.

Denied permissions were again left to the project's own tests, since this review ran as root.

### For the owner to decide
These are besides the six above.
1. **A word processor's line break can hide a phrase.** Only LF ends a line. If `# Defending` is followed by a lone CR, a vertical tab or U+2028, and then by a phrase, the phrase is skipped as part of the comment, without a word. A comment that follows a phrase in that way becomes part of its call.
2. **A known phrase can go unasked for weeks.** The lowest level goes first, however many rides the others have waited. With 20 phrases, rides of 5 minutes and 40% missed, one went 11 rides without being asked. With 100 phrases and 10 minutes, one went 41. The report says only "Carried, but not asked".
3. **The report is dated when the program was launched.** A ride that began at 08:27, after a wait on the first screen, was headed 08:25. So a screen that's left ready overnight would give the day before.
4. **A second SIGINT gives up a report that's waiting for its file.** With the file locked, two of them 0.3s apart saved the levels but no report. Pressing Ctrl-C twice is safe, and so is a second SIGTERM or SIGHUP.
5. **A hard link to the progress file is left behind.** After a save, the other name still has the old levels. A symbolic link works.
