# Notes

## Rules that must always hold
1. **Watching changes nothing.** Every score in the league comes from the same simulation. If I do the same things, by hand or by standing orders, a match ends the same whether I watch it, pause it, skip it, resize the terminal, or quit and resume. My side has no hidden handicap, even if its tactic is home-made or winning.
2. **The options I see are the real ones.** When I pause, I see the options that the player weighed, and he took the one that he rated best.
3. **A saved season resumes exactly where I left it,** even in the middle of a match, and a save is never lost to a crash or written over because it couldn't be read. A season that an older release saved still opens, with its results, its squads and my zones.
4. **No single tactic beats every opponent,** on average, between equal squads, as far as these points and the first known limit go.
   - Every near tactic, as README.md defines it, is held by a ready-made style that a rival plays. A copy of my own tactic doesn't count.
   - So is every style with one trigger switched, and the 5-4-1 with any triggers.
   - Every style loses to the one that the scout says to try against it.
   - A high line and direct passing are each still worth choosing against some opponents, and matches average two to four goals.
5. **My tactic counts.** Players keep to the zones that I set, and only the triggers that I chose set off the press. Each of those does set it off, unless we're pressing already.
6. **The league is fair.** Every club meets every other once at home and once away, and the table adds up.
7. **Nobody cheats on team sheets.** A side has eleven different players and five substitutions, and a player who has come off stays off.
8. **Swapping two players' roles never moves a player or the ball.** Each stays where he is, even the keeper, and runs to his new zone when play goes on. The same man has the ball, takes a restart that's been given, is offside, or has a pass on its way to him.
9. **My side's tactic changes only by my hand or as my standing orders say,** so with no orders the playbook has no effect on a match. Neither a match nor the board ever alters a saved plan, and no standing order alters my own tactic.
10. **An undo leaves no trace, and keeps to its page.** If a change to the team is taken back before play goes on, the match ends as if I had never made it. Kicking off counts as play going on. On the Squad page `u` never changes a tactic, and on any other page it never changes the team.
11. **A shot is a goal exactly when it crosses the line between the posts,** from any angle. One that's missed or tipped wide goes out outside them.
12. **Moving my whole team forward or back never changes who `p` picks,** or anybody's role.

## Known limits
The owner accepts these as they are.
- There's no promise that a style holds any tactic beyond those in rule 4, and a long search can find one that beats all six. One such passes direct, and presses on a back pass and a pass out wide. Its zones are written as in src/styles.stet.
  - With the ball: `2:3f 4:2n 4:7t 1:1t 1:5f 1:4n 2:2n 1:4n 4:4n 8:5t 3:3n`
  - Without it: `1:4t 4:1n 6:3f 2:4t 2:5n 2:7t 3:3n 3:5n 2:4t 9:4f 4:4n`
- Zones heaped in a corner can keep the ball on one spot for minutes.
- `z` on the keeper makes a style home-made, and a last-minute change of tactic misleads the studious coaches.
- A fresh reserve keeper may be picked in the outfield.
- A refused minute, such as 95, leaves its first digit in the order.

## Other rules

### How the players play
- Zones are set for a ball on the center spot, and slide with it. Without the ball the team stands a tenth narrower than it's drawn, and narrower still near its own goal. The keeper's zone stays in front of his goal.
- A player leaves his zone to chase a loose ball, carry the ball, press, take a restart, run in behind, stay onside, or close down the ball within 28 m of his own goal. The deepest line also drops to stay behind the ball.
- A back pass is any ball that's aimed more than 4 m toward the passer's own goal line, and a pass out wide is aimed from within 22 m of the middle to beyond that. Both count as they're struck, at restarts too.
- The keeper has it as soon as a pass to him is struck, and whenever he gets the ball or takes a restart. The ball is just lost only if play goes on, and not if it goes out or the keeper catches it.
- A press lasts about five seconds. Up to four players hunt the ball, and the rest step up 5 m.
- Patient passing makes fewer errors on the ground, and direct passing fewer in the air. Any side grows bolder the longer it has had the ball.
- A player runs faster with the ball once he's past the last defender.
- A shot's odds are its chance of scoring, and already allow for where the keeper is. One that doesn't score is held or tipped wide only where he meets it in his box. If he can't reach it, it goes wide, even if another man was made keeper while it was on its way. A ball that he tips goes on behind the goal before the corner is given.
- A week restores only part of what a hard match takes from a player's legs.

### The laws
- There are offsides, fouls, penalties, corners, throw-ins and goal kicks, but no cards, injuries, home advantage or changes of ends.
- A loose ball that rolls between the posts is a goal, or an own goal, for whoever kicked it last. One that's still in the air goes over the bar. Nobody scores straight from a throw-in, or against himself straight from a dead ball.
- A man is offside from any ball that a team-mate plays, including the keeper's and a blocked shot, but not from a goal kick, throw-in or corner.
- A restart is taken after a few seconds. The taker is then put on the ball, however far off he is, and may be the next to play it. Anybody who's still too near is moved back. At a penalty, the keeper is on his line and all but the taker are outside the box. At a kick-off, both sides stand in their shape without the ball, pressed into their own half.

### My changes
- Substitutions and changes of role take effect at once, without waiting for a stoppage. A skipped match has no substitutions of mine unless the assistant is on, and he acts in watched matches too.
- A change by hand to my own tactic in a match is kept for the next one. A substitution isn't. A change to a plan that an order called for, even putting another plan on the board, lasts until the next switch or the final whistle.
- `u` takes back my latest change on its page.
  - On the Tactics and Playbook pages that's a change to the board, and not to plans or orders. It never reaches back past a switch.
  - On the Squad page it's one exchange, or all that one `p` did, and never from an earlier round. A key that left the team as it was isn't a change, and nor is switching the assistant, or anything that he does. If a player is marked, `u` only lets him go. The page says that a change was undone, or else why nothing was. What I can undo is saved with the season.
  - In a match it refuses a substitution, even before play goes on, a change from before kick-off to who starts, and a swap of a man whom the assistant has since taken off. It doesn't reach past a change that it refuses. A change of roles from before kick-off can be taken back, and is then gone for the next match too.

### The playbook
- A plan's name is 1 to 16 printable ASCII characters, without its outer spaces, and capitals count. A key that wouldn't fit in one is ignored, and the page says why. While I type, `q` is a letter, unless the terminal is too small.
- Replacing or deleting a plan asks first, and one that an order names can't be deleted. Saving or replacing takes what's on the board, which in a match is what we're playing.
- My side switches as soon as the clock or the score calls for something else, and before any kick-off is lined up.
  - "Behind" and "ahead" are by any number of goals, and an order that fits at the start is a switch at 1'.
  - Edits to the orders count when play goes on, so they don't redo a kick-off that's lined up already.
  - A plan is known by its name. So passing from one order to another that names the same plan is no switch, and a plan that's deleted and saved again under its name is the same plan.
  - A switch is announced at the right of the commentary line, in place of the figures, so that it hides no goal. If the Report has no room for all of my switches, it lists the latest.

### The rivals
- A stubborn coach never changes shape. A restless one reacts to the score from the 55th minute, and a studious one from the 75th.
- A studious coach counters the tactic from his opponent's last match, or copies it if it's home-made and the club has won twice running. For a rival, that's the one that it ended with. For me, it's whichever was called for longest, my own tactic or one plan, as I last played it. Its spells are added up, to the second and with added time, and a change by hand that was never played doesn't count.

### The screens
- A match pauses at half time, when another page is opened, and when a saved game is resumed. Leaving it at full time ends the round.
- While the terminal is too small, not even Ctrl-Z acts. Once it's large enough, the same page is back, with any question or help that was showing, and the match waits for Space.
- The ball covers a shirt number if anything has to be covered. In a cell of the goal's line or posts, it's drawn one cell to the side that it's really on, so it's in the goal only if it has gone in.
- A goal, a penalty and half time are announced at once. Either side's substitutions, and a rival's new shape, each have their turn in the commentary, unless the final whistle comes first. A substitution's turn is half a minute of the match, and a shape's is a minute. They wait a minute after a goal, and a turn that's cut short is given again. `n` can step past any line, such as a penalty's.
- During a match, the Opponents page shows my opponents as they are now: their shape, plan and press, the men on the pitch and their legs, and what to try against that. A substitute counts as a starter there. Goals and losses are those of finished matches.
- A lost pass is mapped where the other side got it, or where it went out. A shot isn't a loss.

### Saves
- A kill or a power cut can lose the last three seconds.
- `--seed` counts until a club has been chosen, and is ignored once there's a season.
- A save from before the playbook opens with no plans or orders, and one from before undo with nothing to undo.
- If a style has been redrawn since a season was saved, my copy keeps its zones and counts as home-made. A rival plays his old copy for the round that was saved, when the scout calls it a borrowed shape, and the new one after that.
