# Notes

## Open questions
- **Should the relay speak an absent member's half of a shared line?** The spec has it speak for absent members, and never speak a connected performer's line. On a line that's both, the second rule wins: the relay waits for those who are connected, and then counts the absent voices in without the words.
- **Does "once per pass" hold when the group goes back?** It's taken to. A line that the relay has already given, even as a prompt, is marked by its number the second time, without its words.
- **Does "once per pass" mean that every absent line has to be sent?** It's taken to mean at most once. A line that the performers jump over isn't supplied afterward, since its cue has gone.
- **Who may ask for a prompt?** Anyone who has joined, so that the team can help someone who's stuck.

## Rules that must always hold
1. While I'm connected, the relay never speaks my line, unless someone asks it to prompt.
2. Every line that the relay speaks is exactly as scripted.
3. The relay never speaks the same line twice in one pass.
4. While a refrain leaves the place uncertain, the relay says nothing of the poem, until a line settles it.
5. When the place is certain and everyone on the next line is absent, that line comes, at their pace.
6. The relay doesn't go on from a shared line by itself until each of us who's connected has said it.
7. What I type reaches everyone who's connected, in the same order for all.
