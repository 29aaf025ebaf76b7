# Hands Free Phrase Drill
A timed prompter for a soccer player who is learning the team's calls on an exercise bike. The screen shows a situation, counts down while the player speaks, and then reveals the call. Phrases come back at growing intervals with less time to answer, and the session ends with a report for the tutor.

    stet build
    tmp/main phrases/spanish.txt --minutes 10

A session lasts up to 20 minutes, unless `--minutes` gives another number from 2 to 1440. Use a large terminal font, since the layout shrinks to fit.

| Key | What it does |
|-|-|
| Space | Starts the session. After that, it marks the phrase on the screen as missed. A phrase that isn't marked counts as said. |
| p | Pauses and resumes. |
| q | Finishes after this prompt. Press it again, or Ctrl-C, to stop at once. |

## For the tutor
Write a UTF-8 text file with a phrase on each line. They are introduced from the top, at about one a minute.

    # Lines like this one are skipped, and so are blank ones.
    An opponent is closing in behind your teammate | ¡Cuidado, atrás!
    Your teammate has the ball and nobody is near | ¡Solo!

The report is printed at the end, and added to drill-reports.txt in the current folder, or to the file that `--report` names. It gives each phrase's answers in order, starting with those that are still being missed.

    Missed, then said
      ¡Solo!  (Your teammate has the ball and nobody is near)
          ✗ ✓ ✓   missed 1 of 3, now 5s to answer

## The schedule
A new phrase is shown with its call for 7s. A repeat counts down, and then shows the call for 4s. Every prompt ends with a blank second, in which a late Space still counts.

| Level | 1 | 2 | 3 | 4 | 5 | 6 |
|-|-|-|-|-|-|-|
| Gap before the repeat, at least | 15s | 30s | 1m | 2m | 4m | 8m |
| Time to answer | 7s | 6s | 5s | 4s | 3s | 2s |

- A phrase starts at level 1, goes up a level each time it's said, and goes back to level 1 when it's missed. A phrase that's said also waits at least as long as it just did.
- Of the repeats that are due, the lowest level goes first, and then the one that has been due longest. If none is due, a new phrase is introduced. Failing that, the player rests.
- A new phrase is owed its first two repeats. No prompt starts unless it ends in time and leaves each phrase that's then owed a repeat enough room: its own gaps, and 12s for every repeat that's owed to any phrase. The gap between its two is taken to be as long as it would be if the first had waited for all the others.

The timeline at the bottom of the screen shows the whole plan, and is rearranged at each miss.

## What's proved, and what's tested
These are proved of the schedule and its clock, for any number of phrases, any length and any misses:
- Prompts never overlap, and each ends within the session.
- In a session that runs to its end, every phrase that was introduced has been asked at least twice. A session of two minutes or more begins by introducing a phrase.
- A missed phrase's next repeat has the shortest gap and the longest answering time. One that was said gets a longer gap and less time, up to the last level. No repeat starts before its level's gap has passed.
- As time passes, a prompt gives way only when the session's clock reaches its end, and that clock never moves on by more than a quarter of a second at once. A repeat's reveal begins just when its answering time is up.
- A marked miss is recorded against its prompt, both when the prompt ends and when the session is stopped during it.

These are only tested: which of the prompts that fit goes next (against a plain model), how soon a missed phrase is back, reading the phrases, the keys, what's drawn, the timeline, and writing and saving the report. Indexes and arithmetic that aren't proved safe are checked at run time.

## The code
| In src/ | What it has |
|-|-|
| deck.stet | Reading the tutor's file |
| pace.stet | The levels, and the stages of a prompt |
| planner.stet | Choosing the next prompt |
| drill.stet | A session's run of prompts, and the claims about it |
| session.stet | The clock, pausing and marking a miss |
| view.stet, poster.stet, timeline.stet | The keys and the screen, helped by large_digits.stet and clock_text.stet |
| report.stet | The report's text |
| main.stet | The options, the terminal and the files |
