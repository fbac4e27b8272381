# Reviews

## 2027-01-07, at eefed1b
No bug found.

Tried with the built game, in a real terminal:
- Two whole shifts from 4294967294 at 75 by 22, one careful and one rough, and a late trip whose half
  was cut. The limits, points, totals, records and the wrap to jam 0 all follow README.md.
- Records in the home folder and with no home, through links (one dangling), under odd and long names,
  and in a pipe, a device or a file that was cut short. Also a file that was replaced or removed during
  the trip, five games on one file, and a lock that another program never gave up. No saved record was
  lost, no other file's contents were overwritten, and each summary said so if its shift wasn't saved.
- Space at about 50 presses a second, function keys, a paste, Ctrl-Z, sizes from 1 by 1 to 1000 by 400,
  bad options and a pipe into itself. Only thousands of keys a second, or the largest size, slowed the
  clock, and the traffic slows with it.

Tried in tests that aren't committed: 6,000 random keys, resizes and arrivals across all the screens,
with no panic. Rule 7 gives no bound on the wait, but with no key pressed, jams 0 to 59 each took
10:55.0 at most. The careful scripted player drove each of them in 1:45.1 at most.

Not tried: a file that the player may not write, since the review ran as root.

### For the owner to decide
All of these are as NOTES.md says, but could hurt a player.
1. **A late trip with a ride under 50% can earn less than the ticket's half.** This is the open
   question in NOTES.md, and it's easy to meet: two dead stops from a rush give the broken back a ride
   of 40%. After a smooth first trip of 2:00.0, a second of 2:10.0 with that ride earns 199, where the
   ticket gives 230. A first trip of 2:16.0 with a ride of 30% earned 150, and not 220. Its results
   read "150  late, so half of 441", with the cut on the next line, and its summary doesn't mention
   the cut. Should the half always be paid?
2. **The briefing doesn't warn that a shift can't be saved.** With `--shift 7 --records a/b` and no
   folder `a`, it says "No records yet". Only the summary says "Not saved", and there's no way to try
   again, so a mistyped folder costs a whole shift. Should the briefing warn, or the summary retry?
3. **A stuck lock freezes the game, and costs the shift.** If another program is stopped in the middle
   of updating the records, the last trip's screen stands still for 10 s with no message, and Ctrl-C
   waits too. Then the summary says "Not saved". A SIGTERM in that time ends the game after 5 s with a
   list of its tasks, and no word that the shift wasn't saved. The old records were kept each time.

## 2027-01-07, at 96144de
A second review, of what the first didn't try. One small bug was found, and no saved record was lost.

### Bug: a save that's over a file size limit calls a sound records file damaged
- **Input:** a file `r` that holds `{"make_way_records":[{"total":68,"shift":3,"on_time":0}]}`, and
  `sh -c 'ulimit -f 0; exec tmp/main --shift 7 --records r'`. Arrive late, and press N.
- **Right answer:** "Not saved", because the file can't be written. README.md promises that the summary
  says why, and by NOTES.md a file is damaged only if it isn't a list of records that keeps their rules.
- **What it did:** it listed the record of 68, and under it said "Not saved: the records file is
  damaged, or holds something else." It says the same if there's no file at all. The file was left as it
  was, but a player who believes this may remove it, as README.md suggests, and lose good records. Few
  players will have such a limit.

### Tried
With the built game or a release of it, in a real terminal at 75 by 22:
- A read-only records file, a read-only folder and an unreadable file, with the game unable to override
  file modes. Each summary said "access is denied", and nothing on disk changed.
- Saves to a private file with a byte-order mark and CR LF, through a link in the home folder, and with
  a home folder that's relative or whose name isn't UTF-8. Each was saved, and the mode and link stayed.
- A whole shift, and one whose third trip was late with a ride of 33%, after two of about 1:55. That's
  near the most work that a cut can take. Its 197 points match a separate search, and 30 keys a second
  at its results caused no lag.
- 16 colors, NO_COLOR and other terminal types. Arrows in application mode, Esc, Alt, Tab, control keys
  and bad UTF-8. Closing the terminal, stopping the game for 10 s, and an empty or missing home folder.

In a test that isn't committed, the careful scripted player drove on after each of 648 calls in jams 0
to 19. The forecast assumes that the ambulance stands still, yet all 1,798 green cells that were still
ahead of it 1.6 s later were open.

### For the owner to decide
None of these breaks a rule, but each could hurt a player. The numbers go on from the first review's.

4. **A shift can go unsaved with no warning at all.** Only the summary says "Not saved", and the last
   trip's results, which come before it, offer Q and R. With `--shift 7 --records a/b` and no folder
   `a`, Q there printed nothing and ended with status 0. With a read-only file, two quick presses of N
   went past the summary, to a briefing that showed no problem. Should the results say it too?
5. **One slip onto Q just after arriving throws a shift away.** Q pauses while driving because it's next
   to A and W, but the results come up by themselves, and there it quits at once. After an on-time first
   trip worth 847, one Q ended the game and nothing was recorded. Should Q ask first between trips?
6. **The trip goes on while the screen is stuck.** With the terminal's output held for 20 s, as on a
   stalled remote link, the clock went from 0:00.9 to 0:21.0, which can make a trip late. Should that
   pause the trip, as a terminal that's too small does?
