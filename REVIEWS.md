# Reviews

## 2027-01-07, after undo on the Squad page (c91390c)

### What I tried
- **Undo,** in the built program: twice and once too often, after a substitution, just after a kick-off, and after Ctrl-C, SIGINT, SIGTERM, SIGHUP and a closed terminal. It did what NOTES.md says.
- **The save:** empty, cut short, doubled, zeroed, replaced or deleted in use, its folder removed, a second run (also through a link to the folder), and piped input. Nothing was lost that NOTES.md doesn't allow. A `season` file that's a link to another folder is refused and left alone, though the message talks of package.stet.
- **About 210,000 random keys** over 24 seeds, with resizes from 2 by 1 to 250 by 70, pastes, non-ASCII letters, skips and restarts. There was no panic or hang, and every save opened.
- **6,000 matches,** watching the ball tick by tick, with ready-made, scattered and heaped-up zones. That found bugs 1 and 2.

### Bugs
Each starts a new season with the given `--seed` and Cinder Vale, and was seen in the built program.

**1. A shot that goes in between the posts can be called wide, and one that goes out beside them can be a goal.** Use a terminal of 200 by 70, where it's easy to see.
- Seed 126. Type `k`, Space and `-` at once, so that the match is paused before its first tick. Press `n` 29 times, and then Space. At 4' Ashini shoots from near the corner. The ball is drawn on the goal line, in the very middle of the goal, and then goes through the net and out of its far side. The commentary says "Ashini shoots wide.", and it stays 0-0.
- Seed 111, the same with `n` 212 times. At 26' Jorez's shot crosses the goal line more than 4 m outside the near post. It's drawn behind the line, beside the goal, and then inside the net. The commentary says "GOAL!", and it's 0-2.
- The right answer: a shot that scores crosses the line between the posts, and one that's called wide crosses it outside them. NOTES.md says that a shot which doesn't score, and which the keeper can't reach, "goes wide", and README.md lists "what's a goal" among the laws that are tested.
- It's common, and needs no odd tactic. In Cinder Vale's first match on seeds 1 to 200, with no orders, 41 shots went in between the posts and weren't goals, and 38 of the 788 goals from shots crossed the line outside them. Some miss by a few centimeters, and many by meters.

**2. With zones heaped in one corner, the ball can stay on one spot for a quarter of an hour.**
- Seed 10. On the Tactics page, move each outfielder's zone with the ball as far left and up as it goes. Kick off, and watch.
- From about 18' to 31' the ball doesn't move. Our players choose one pass after another, none of which goes anywhere, nobody takes the ball off them, and the commentary is blank. Our share of the ball climbs from 78% to 87%.
- The right answer: a pass travels, or the other side gets the ball. The tests promise that with any two tactics the ball is "never lost or stuck".
- On seeds 1 to 100 this tactic had 226 such spells of two minutes or more, and the longest was 16 minutes (seed 18). It loses heavily, and I saw no such spell with ready-made or scattered zones.

**3. In a crowd, the ball vanishes from the pitch.**
- Seed 4, at 80 by 24. Type `k` and Space at once, and press `n` 23 times. At 3' Kelov is on the ball and his options are listed, but there's no `●` or `○` on the screen.
- The right answer: the ball is always drawn, above all in a pause that's there to show a choice.
- It was missing in 37 of about 2,100 such pauses, on seeds 3, 4 and 5.

### For the owner to decide
NOTES.md or README.md names each of these, so they aren't counted as bugs.
- **`u` doesn't take back a substitution, even in the same pause.** On seed 3, kick off, exchange Velard with Ington by mistake, and press `u`. A forward stays in goal, the first keeper is off for good, and a substitution is spent. Nothing from before it can be undone in that match either. The ticket wanted `u` for a wrong row in a match, and this is the costliest one. It's the open question in NOTES.md.
- **A swap that's undone just after `k` leaves a trace, though the ball hasn't been kicked.** On seed 3, exchange Asho with Okara, and type `ksu` at once. The page says that it was undone, but the two still stand in each other's places, and skipping gives 2-1, not 0-1. With Velard and Lomanu, the keeper starts the match by the center circle.
- **The tactic in rule 4 does beat all six styles,** by 202-157 at the closest and 285-132 at the widest, over 600 matches each. SPEC.md says that no single tactic beats every opponent.
- **The studious coaches' answer to it is easy to dodge.** They go by my own tactic "as I last played it", so putting the 4-4-2 on the board in the 90th minute hides the other 89. Over ten seasons with Alderport, they copied that tactic 17 times out of 17 after two wins running, and 0 times out of 14 with this trick. A plan in the playbook brings the tactic back for the next match.
