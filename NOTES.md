# Notes

## Rules that must always hold
1. No two vehicles ever share a cell, and none leaves the six lanes.
2. Cars never vanish to make room, and none appears during a run.
3. A driver moves only into free space, one cell at a time.
4. When drivers want the same gap, it goes to the one who was asked first.
5. A blocked driver passes the request to the neighbor who is in the way.
6. Arriving sooner, or with a smoother ride, never scores less. On any trip of a shift, with the others
   driven the same, it never lowers the total either.
7. The hospital can always be reached, however badly the siren was used and however late the trip is.
8. While driving, one press of a letter, an arrow or Space never quits the game or restarts the trip.
9. The beam shows green or red only when the siren is ready.
10. While driving, steering toward a free cell always moves the ambulance there, whatever its speed,
    gear, aim or charge.
11. A saved record is lost only by being beaten, even if the game is killed while saving, or two games
    finish together, and however often a save is tried.
12. A trip that's on time earns its points for time times its ride, and a late one never earns less
    than half of that.
13. No letter pressed in the results' first second closes them, or ends the game or the shift.
14. While a finished shift's save has failed, its last results and its summary both say so, with a
    true reason.

## Other rules

### The road
- The hospital is 120 cells away, shown as 600 m, and reaching its row in any lane ends the trip.
- Every row of a jam starts with one to three gaps, and there are fewer toward the hospital.
- Each lane creeps forward a cell every 3 to 6 seconds. Drivers behind the ambulance hold back.

### The siren and the drivers
- Aimed left or right, the siren reaches eight rows ahead in the next lane on that side, whose drivers
  edge further out. Aimed ahead, it reaches four in the ambulance's own. Aimed over the curb it
  reaches nobody, and still has to recharge.
- When one call reaches several drivers, the one nearest the ambulance is asked first.
- Called from behind, a driver takes a free side, the outer one if both are free, or else pulls
  forward. A car that's asked toward the curb pulls forward too.
- A driver takes 0.2 s to react, and keeps a request and its place in the queue if asked again.
- A neighbor is asked to go the same way as the driver whom they block. If they block two, it's the
  one who was asked first. Neighbors join the queue in the order of those drivers.
- A driver who's pulled over takes no request from the siren or a neighbor, and so passes nothing on.
- A call's requests, with all those that were passed on from it, lapse after 1.6 s.
- The beam's forecast looks 1.6 s ahead, and assumes that the ambulance stands still.

### Driving and scores
- The ambulance never hits anything. Steering into a car or the curb does nothing. After a dead stop it
  sets off at a crawl, unless it was braking to a stop. A gear that's picked while it waits behind the
  car is kept.
- A swerve costs 1 jolt at a cruise and 4 at a rush, and a dead stop 6 and 15. Braking costs 1 in each
  tenth of a second that the speed is more than a gear too high. The ride is 100 / (100 + jolts).
- Those costs go by the real speed and not the gear: over 20 km/h is a cruise, and over 40 a rush.
- The four stars take 250, 400, 600 and 800 points. A late trip's go by the points that it earns.
- The best score of a single trip is kept only while you retry one jam. A shift's trips have none.

### The screens
- A vehicle that moved in the last tenth of a second is drawn halfway. Changing lanes ends that.
- A terminal that's too small pauses the trip.
- The results' first second begins once any save is over, and goes on in a terminal that's too small.
- The opening briefing has the game's title. Once driving has begun, a pause is titled "Paused",
  whatever caused it, and has the same help. The help explains gray marks and trucks.
- The briefings, a pause, the results and the summary fit whole at 75 by 22. Beside them, each line
  of the dashboard is either whole or not shown.
- At either briefing, P drives as Enter does. So does R at the opening one, but at a shift's it does
  nothing. Starting a shift over drives its first trip at once, with no briefing.
- N at a summary opens shift N+4 even if the shift ended early.

### The records
- The records are read each time a shift's briefing opens, so they include those of other games. A
  briefing says so if they can't be read.
- A file in the folder's place counts as a missing folder.
- A shift that isn't saved isn't listed or marked among the records. Only Enter tries again.
- If a try waits for another program and fails, Enter does nothing during it or for 0.1 s after it, so
  that presses can't add up to a long freeze. Other keys, and Ctrl-C, act once the try is over.
- A records file counts as damaged if it isn't a list of records that keeps their rules. An edit that
  leaves such a list, as by changing a digit, isn't noticed.
