# Notes

## Open questions
None so far.

## Rules that must always hold
1. **Watching changes nothing.** Every score in the league comes from the same simulation. If I give the same orders, a match ends the same whether I watch it, pause it or skip it.
2. **The options I see are the real ones.** When I pause, I see the options that the player weighed, and he took the one that he rated best.
3. **A saved season resumes exactly where I left it,** even in the middle of a match, and a save is never lost to a crash or written over because it couldn't be read.
4. **No single tactic beats every opponent.**
5. **My orders count.** Players keep to the zones that I set, and only the triggers that I chose set off the press.
6. **The league is fair.** Every club meets every other once at home and once away, and the table adds up.
7. **Nobody cheats on team sheets.** A side has eleven different players and five substitutions, and a player who has come off stays off.
