# Reviews

## 2027-01-07, after undo on the Squad page (c91390c)

### What I tried
- **Undo,** in the built program: twice and once too often, after a substitution, just after a kick-off, and after Ctrl-C, SIGINT, SIGTERM, SIGHUP and a closed terminal. It did what NOTES.md says.
- **The save:** empty, cut short, doubled, zeroed, replaced or deleted in use, its folder removed, a second run (also through a link to the folder), and piped input. Nothing was lost that NOTES.md doesn't allow. A `season` file that's a link to another folder is refused and left alone, though the message talks of package.stet.
- **About 210,000 random keys** over 24 seeds, with resizes from 2 by 1 to 250 by 70, pastes, non-ASCII letters, skips and restarts. There was no panic or hang, and every save opened.
- **6,000 matches,** watching the ball tick by tick, with ready-made, scattered and heaped-up zones. That found bugs 1 and 2.

### Bugs
Each starts a new season with the given `--seed` and Cinder Vale, and was seen in the built program.

**1. A shot that goes in between the posts can be called wide, and one that goes out beside them can be a goal.** Use a terminal of 200 by 70, where it's easy to see.
- Seed 126. Type `k`, Space and `-` at once, so that the match is paused before its first tick. Press `n` 29 times, and then Space. At 4' Ashini shoots from near the corner. The ball is drawn on the goal line, in the very middle of the goal, and then goes through the net and out of its far side. The commentary says "Ashini shoots wide.", and it stays 0-0.
- Seed 111, the same with `n` 212 times. At 26' Jorez's shot crosses the goal line more than 4 m outside the near post. It's drawn behind the line, beside the goal, and then inside the net. The commentary says "GOAL!", and it's 0-2.
- The right answer: a shot that scores crosses the line between the posts, and one that's called wide crosses it outside them. NOTES.md says that a shot which doesn't score, and which the keeper can't reach, "goes wide", and README.md lists "what's a goal" among the laws that are tested.
- It's common, and needs no odd tactic. In Cinder Vale's first match on seeds 1 to 200, with no orders, 41 shots went in between the posts and weren't goals, and 38 of the 788 goals from shots crossed the line outside them. Some miss by a few centimeters, and many by meters.

**2. With zones heaped in one corner, the ball can stay on one spot for a quarter of an hour.**
- Seed 10. On the Tactics page, move each outfielder's zone with the ball as far left and up as it goes. Kick off, and watch.
- From about 18' to 31' the ball doesn't move. Our players choose one pass after another, none of which goes anywhere, nobody takes the ball off them, and the commentary is blank. Our share of the ball climbs from 78% to 87%.
- The right answer: a pass travels, or the other side gets the ball. The tests promise that with any two tactics the ball is "never lost or stuck".
- On seeds 1 to 100 this tactic had 226 such spells of two minutes or more, and the longest was 16 minutes (seed 18). It loses heavily, and I saw no such spell with ready-made or scattered zones.

**3. In a crowd, the ball vanishes from the pitch.**
- Seed 4, at 80 by 24. Type `k` and Space at once, and press `n` 23 times. At 3' Kelov is on the ball and his options are listed, but there's no `●` or `○` on the screen.
- The right answer: the ball is always drawn, above all in a pause that's there to show a choice.
- It was missing in 37 of about 2,100 such pauses, on seeds 3, 4 and 5.

### For the owner to decide
NOTES.md or README.md names each of these, so they aren't counted as bugs.
- **`u` doesn't take back a substitution, even in the same pause.** On seed 3, kick off, exchange Velard with Ington by mistake, and press `u`. A forward stays in goal, the first keeper is off for good, and a substitution is spent. Nothing from before it can be undone in that match either. The ticket wanted `u` for a wrong row in a match, and this is the costliest one. It's the open question in NOTES.md.
- **A swap that's undone just after `k` leaves a trace, though the ball hasn't been kicked.** On seed 3, exchange Asho with Okara, and type `ksu` at once. The page says that it was undone, but the two still stand in each other's places, and skipping gives 2-1, not 0-1. With Velard and Lomanu, the keeper starts the match by the center circle.
- **The tactic in rule 4 does beat all six styles,** by 202-157 at the closest and 285-132 at the widest, over 600 matches each. SPEC.md says that no single tactic beats every opponent.
- **The studious coaches' answer to it is easy to dodge.** They go by my own tactic "as I last played it", so putting the 4-4-2 on the board in the 90th minute hides the other 89. Over ten seasons with Alderport, they copied that tactic 17 times out of 17 after two wins running, and 0 times out of 14 with this trick. A plan in the playbook brings the tactic back for the next match.

## 2027-01-07, a second look at the same code (7e0064b)

The code hasn't changed, so the findings above stand. This review looked elsewhere.

### What I tried
- **Older saves.** I built five earlier releases, and saved with each at 23 moments, such as in a question, at a shot, after a swap, at full time and after the last round. All 115 saves opened on the page where they were left, and played on.
- **Balance.** The three scripts in slow/ pass. I replayed the nine closest near tactics, and the 5-4-1 with every set of triggers, on 2,000 fresh seeds each. A style still holds every one. Over 5,376 league matches, home and away sides both scored 1.50 a match.
- **The laws,** tick by tick in 600 matches: blocks, offsides, own goals, restarts, and players off the pitch. I found nothing new.
- **Picking teams,** by `p`, the assistant and the rivals, over 96 seasons and with edited zones. That found bug 1.
- **What the commentary shows** of 400 matches, against what happened in them. That found bug 2.
- **Starting and stopping:** odd values of `--data`, `--seed`, HOME, XDG_DATA_HOME and TERM, linked folders, and Ctrl-Z with `fg`, `bg` and `kill`. It saves every three seconds even with a key held down, or at top speed at 400 by 110.

### Bugs
None loses data or panics. Each starts a new season with `--seed 3`, and was seen in the built program.

**1. Move one defender a step back, and `p` picks midfielders for the rest of the defense.**
- Take Eastwick Lamps. Type `t`, `b`, Tab four times and `←`, which puts Okley one step behind the rest of the back four. Then type `s` and `p`.
- The Squad page calls the other three "MF", though their zones haven't moved and are behind the whole midfield. `p` benches Eskic and Ingic, who are fully fit, and sends Okley to the right of midfield. The back four becomes Fenic and three midfielders.
- It happens up front too. With Cinder Vale, type `tab←←sp`. Both strikers are called "MF", though their zones with the ball are as far forward as before. Corer (shooting 16) is benched for Rosez (shooting 10).
- The right answer: a back four with a sweeper is still four defenders, and strikers who track back are still strikers. The help says that `p` picks "the best eleven", so it shouldn't make a fresh team worse.
- It does make it worse. Over 3,000 matches on different seeds, `p` took the first tactic from 890 wins and 1,408 defeats to 831 and 1,499. It took the second from 676 and 1,719 to 577 and 1,813.

**2. With the assistant on, the commentary leaves out nearly all of the away side's substitutions, even when they're mine.**
- Take Cinder Vale. Type `saxyk`, and watch round 2, away to Alderport Royal. The speed makes no difference.
- At 56', 61', 66', 71' and 76' both sides make a substitution. The commentary gives all five of Alderport's and none of ours. Only the Squad page shows that five of my men are off, and that I have no substitutions left.
- The right answer: each substitution is announced, as the home side's are, and above all one that's made for me.
- On seeds 1 to 200, none of our 1,000 substitutions in that away match was announced. At home in round 1, 997 of the visitors' 1,000 weren't. Two of the 56 penalties in those matches weren't announced either.

**3. With all ten outfielders chosen, `z` changes only one zone.**
- Take Cinder Vale, and type `taz`. All ten are lit, but only Corer's zone goes from tight to normal. Tab shows that Lomanu's is still tight.
- With `t`, Tab twice, `a` and `z`, it changes the keeper's zone, and he's the one man who isn't lit.
- The right answer: `z` acts on the players who are chosen, as the arrows do. The help says that `a` is to "choose all ten outfielders", and gives no exception.

### For the owner to decide
- **`z` on the keeper does nothing in a match, but it fools the studious coaches.** His zone is drawn larger or smaller, and he plays exactly as before. But the style now counts as home-made, so after two wins they copy it and don't counter it. With Alderport Royal, type `t`, Tab twice and `z`, and skip eight rounds. Every result is the same, but Cinder Vale then mirror me, where they would have played the high press that beats me.
- **The reserve keeper gets picked in the outfield.** With Dunmarsh Rovers, type `xyspxysp`: Joraku, a keeper, starts in central midfield, with Garer and Belley on the bench. In 96 seasons, `p` and the rivals started a keeper out of goal 534 times. His ratings and fresh legs may earn it, but it looks like a slip.
- **A refused minute still changes the order.** Typing `95` on "From 60'" says "The minute is from 1 to 90.", and leaves it at "From 9'". So a plan that was meant for the very end can run for most of the match. The page does show 9', and a test expects it.
