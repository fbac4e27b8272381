# Notes

## Open questions
- Should the game look beyond a link? If the records file is a link into a missing folder, the briefing
  says "No records yet", and the save says that access is denied, since the limits in package.stet
  keep the game from seeing why. Enter works once that folder is made. For now, the limits stay.

## Rules that must always hold
1. No two vehicles ever share a cell, and none leaves the six lanes.
2. Cars never vanish to make room, and none appears during a run.
3. A driver moves only into free space, one cell at a time.
4. When drivers want the same gap, it goes to the one who was asked first.
5. A blocked driver passes the request to the neighbor who is in the way.
6. Arriving sooner, or with a smoother ride, never scores less.
7. The hospital can always be reached, however badly the siren was used and however late the trip is.
8. While driving, one press of a letter, an arrow or Space never quits the game or restarts the trip.
9. The beam shows green or red only when the siren is ready.
10. While driving, steering toward a free cell always moves the ambulance there, whatever its speed,
    gear, aim or charge.
11. Arriving sooner or more smoothly on any trip, with the others driven the same, never lowers a
    shift's total.
12. A saved record is lost only by being beaten, even if the game is killed while saving, or two games
    finish together, and however often a save is tried.
13. A trip that's on time earns its points for time times its ride, and a late one never earns less
    than half of that.
14. No letter pressed in the results' first second closes them, or ends the game or the shift.
15. While a finished shift's save has failed, its last results and its summary both say so, with a
    true reason.

## Other rules
- The hospital is 120 cells away, shown as 600 m, and reaching its row in any lane ends the trip.
- A trip can't be lost. A bad one just scores badly, or ends its shift at the hospital, and the wait
  in rule 7 needs no bound.
- Every row of a jam starts with one to three gaps, and there are fewer toward the hospital.
- Each lane creeps forward a cell every 3 to 6 seconds. Drivers behind the ambulance hold back.
- Aimed left or right, the siren reaches eight rows ahead in the next lane on that side, whose drivers
  edge further out. Aimed ahead, it reaches four in the ambulance's own. Aimed over the curb it
  reaches nobody, and still has to recharge.
- When one call reaches several drivers, the one nearest the ambulance is asked first.
- Called from behind, a driver takes a free side, the outer one if both are free, or else pulls
  forward. A truck, or a car that's asked toward the curb, always pulls forward.
- A driver takes 0.2 s to react, and keeps a request and its place in the queue if asked again.
- A neighbor is asked to go the same way as the driver whom they block. If they block two, it's the
  one who was asked first.
- A driver who's pulled over ignores the siren and the neighbors, even with room to move, and passes
  nothing on. That's the wall that a hasty call packs.
- The ambulance doesn't queue, and may take a gap that a driver is waiting for.
- A call's requests, with all those that were passed on from it, lapse after 1.6 s.
- The beam's forecast looks 1.6 s ahead, and assumes that the ambulance stands still.
- While the siren recharges, the beam keeps its dots and crosses, in gray. They show what a call
  would do if it could sound now.
- The ambulance never hits anything. Steering into a car or the curb does nothing, and running up on
  a car stops it dead, after which it sets off at a crawl, unless it was braking to a stop. A gear
  that's picked while it waits there is kept.
- A swerve costs 1 jolt at a cruise and 4 at a rush, and a dead stop 6 and 15. Braking costs 1 in each
  tenth of a second that the speed is more than a gear too high. Smoothness is 100 / (100 + jolts).
- Those costs go by the real speed and not the gear: over 20 km/h is a cruise, and over 40 a rush.
- A late trip earns half its points for time, rounded down. That's cut only as far as it takes for
  the shift to total no more than any quicker one with the same jolts, in which this trip is on time.
  The quicker one may save its time on earlier trips, and its later trips count for nothing. Being
  late never pays, so rules 6 and 11 have no exception.
- A late trip's results say so if its half was cut.
- The four stars take 250, 400, 600 and 800 points. A late trip's go by the points that it earns.
- The best score of a single trip is kept only while you retry one jam. A shift's trips have none.
- A vehicle that moved in the last tenth of a second is drawn halfway. Changing lanes ends that.
- A terminal that's too small pauses the trip.
- Q pauses while driving, as P does. It quits at once at a briefing, in a pause, at the results, at a
  shift's summary and in a terminal that's too small, except in the results' first second.
- That second begins once any save is over, and goes on in a terminal that's too small.
- The opening briefing has the game's title. Once driving has begun, a pause is titled "Paused",
  whatever caused it, and has the same help and keys. The help explains gray marks and trucks.
- The briefings, a pause, the results and the summary fit whole at 75 by 22. Beside them, each line
  of the dashboard is either whole or not shown.
- At a shift's briefing, P drives as Enter does, and R does nothing. In a pause, at the results and at
  the summary, R drives the shift's first trip at once, with no briefing.
- N at a summary opens shift N+4, even if the shift ended early.
- The records are read each time a shift's briefing opens, and again at each try to save it, so they
  include those of other games. A briefing says so if they can't be read.
- A file in the folder's place counts as a missing folder.
- A shift that isn't saved isn't listed or marked among the records. Only Enter tries again.
- If a try waits for another program and fails, Enter does nothing during it or for 0.1 s after it, so
  that presses can't add up to a long freeze. Other keys, and Ctrl-C, act once the try is over.
- A records file counts as damaged if it isn't a list of records that keeps their rules. An edit that
  leaves such a list, as by changing a digit, isn't noticed.
