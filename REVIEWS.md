# Reviews

## 2027-01-07, at 3293a19
No bug was found.

### What was tried
On the built program, in a real terminal:
- `+`, `=` and `-` typed together, held, on the keypad, 2,000 at once and at both limits, on the first screen and in prompts and pauses. Taking a `-` back in a paused rest, a `-` after a `+` had started a prompt, Space around the first second, and refusals in windows from 61 down to 20 columns.
- Ending a ride that had a miss by q, by closing the terminal, by TERM and QUIT, and after Ctrl-Z by `kill`, `bg` and leaving the shell. The report and the level were saved each time.
- Progress files that were replaced, removed or cut short during the ride, or reached through a link, and ones with a byte-order mark, CR LF, or a level of 0 or of 20 digits. Report files that were streams, dangling links or had no last newline, or that became a folder.
- Arabic, Persian, Hindi, Thai, Japanese, emoji and control characters, in phrases that were carried from a progress file.

In a test that isn't committed, 1,600 random rides of up to 20 minutes had misses. Half had carried phrases, and half pressed `-` until it was refused. A missed phrase waited at most 43s, and failed to come back only if it was missed in the last 55s, as NOTES.md allows.

File permissions, frozen terminals and overlapping sessions were left to the project's own tests.

### For the owner to decide
Each of these follows README.md or NOTES.md, but could hurt a user.
1. **`-` can be refused with nearly four minutes left.** With phrases/spanish.txt, pressing `-` over and over at 0:20 gets no lower than "2:40 left". The worst in the random rides was 3:49. A player who is called early then has only q, and "Can't shorten" doesn't say so. This is the first open question in NOTES.md.
2. **A real miss in the first second counts as said.** With `5 | One | Uno` carried, a Space at 0.6s is ignored without a sign, the report says "Never missed", and level 6 is saved. The ticket asks for this, but that second is a third of the time to answer.
3. **A phrase can look the same and lose its level.** If the progress file has `Atrás` with a one-character `á`, and the file of phrases has an `a` and a combining accent, the first screen says "0 carried, 1 new".
4. **A shirt number in other digits is a comment.** `#９番がフリー | 九番！`, with the full-width 9 of a Japanese keyboard, is skipped without a word.
5. **A note added to the progress file during a ride costs that ride's levels.** After `# note` is added, the save fails with the line's number and exit code 1. The report is kept, but the levels have to be worked out from it by hand.
6. **A ride is saved only as it ends.** After SIGKILL, or a signal that isn't caught such as SIGUSR1, there's no report, and a miss that was marked is lost.

### What's called proved
In a scratch copy, these slips were made together, and all 101 claims were still proved. The committed code has none of them. README.md called them proved or didn't name the gap, and now says that they're only tested.
- A refused `-` ends the ride in the middle of a prompt, and a press that's carried out ends a pause.
- The keys that change the length aren't read on the first screen.
- Space is ignored straight after a change of length that started no prompt.
- A change of length on the first screen leaves the session with no prompts.
