# Reviews

## 2027-01-07, at eefed1b
No bug found.

Tried with the built game, in a real terminal:
- Two whole shifts from 4294967294 at 75 by 22, one careful and one rough, and a late trip whose half
  was cut. The limits, points, totals, records and the wrap to jam 0 all follow README.md.
- Records in the home folder and with no home, through links (one dangling), under odd and long names,
  and in a pipe, a device or a file that was cut short. Also a file that was replaced or removed during
  the trip, five games on one file, and a lock that another program never gave up. No saved record was
  lost, no other file's contents were overwritten, and each summary said so if its shift wasn't saved.
- Space at about 50 presses a second, function keys, a paste, Ctrl-Z, sizes from 1 by 1 to 1000 by 400,
  bad options and a pipe into itself. Only thousands of keys a second, or the largest size, slowed the
  clock, and the traffic slows with it.

Tried in tests that aren't committed: 6,000 random keys, resizes and arrivals across all the screens,
with no panic. Rule 7 gives no bound on the wait, but with no key pressed, jams 0 to 59 each took
10:55.0 at most. The careful scripted player drove each of them in 1:45.1 at most.

Not tried: a file that the player may not write, since the review ran as root.

### For the owner to decide
All of these are as NOTES.md says, but could hurt a player.
1. **A late trip with a ride under 50% can earn less than the ticket's half.** This is the open
   question in NOTES.md, and it's easy to meet: two dead stops from a rush give the broken back a ride
   of 40%. After a smooth first trip of 2:00.0, a second of 2:10.0 with that ride earns 199, where the
   ticket gives 230. A first trip of 2:16.0 with a ride of 30% earned 150, and not 220. Its results
   read "150  late, so half of 441", with the cut on the next line, and its summary doesn't mention
   the cut. Should the half always be paid?
2. **The briefing doesn't warn that a shift can't be saved.** With `--shift 7 --records a/b` and no
   folder `a`, it says "No records yet". Only the summary says "Not saved", and there's no way to try
   again, so a mistyped folder costs a whole shift. Should the briefing warn, or the summary retry?
3. **A stuck lock freezes the game, and costs the shift.** If another program is stopped in the middle
   of updating the records, the last trip's screen stands still for 10 s with no message, and Ctrl-C
   waits too. Then the summary says "Not saved". A SIGTERM in that time ends the game after 5 s with a
   list of its tasks, and no word that the shift wasn't saved. The old records were kept each time.
