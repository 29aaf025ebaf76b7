# Notes

## Open questions
- **How many are a phrase's "first repeats"?** The spec doesn't say. They are two.
- **Who gets the last minutes, a missed phrase or a new phrase's first repeats?** The first repeats do, since they were the condition for introducing it. So a phrase that's missed near the end may not come back. The report then lists it as still being missed.
- **Should one session carry on from the last?** The spec speaks of one session, so each starts afresh from the top of the file. The tutor chooses what's practiced by reordering the file.

## Rules that must always hold
1. I'm never shown two prompts at once.
2. A prompt is never cut off: I get all of its time and all of its text, and it's over before the session ends.
3. If I'm taught a phrase, I get its first repeats before the session ends, whatever I miss.
4. A phrase that I miss goes back to the shortest gap and the longest answering time.
5. A phrase that I get right waits longer and gives me less time, until it's at the last level. It never comes back early.
6. I don't see the call until my time to answer is up.
7. My tutor gets every miss that I marked, against the right phrase, however I end the session.
