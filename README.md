# Hands Free Phrase Drill
A timed prompter for a soccer player who is learning the team's calls.

    stet build
    tmp/main phrases/spanish.txt

The tutor's file has a `situation | call` on each line.
