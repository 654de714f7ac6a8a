# Notes

## Rules that must always hold
1. My height changes only by the published sink rates and the air that I really flew through. The same
   goes for every rival.
2. If my final glide is reported as reachable, I get home in still air.
3. Opponents see where I am and whether I'm circling, and never my instruments.
4. Nobody knows a thermal's strength until they've been inside it.
5. Flying faster costs more height for each kilometre in still or rising air, and never less in any air.
6. Nobody finishes without flying the whole course, turnpoints in order.
7. The debrief shows the real sky beside what each pilot believed before finding out.
8. `go`, carried on to its end, flies exactly the kilometres listed when I gave the order, unless I land
   or finish first.
9. If the air on the way neither rises nor sinks, and I keep the speed that the list was worked out for,
   I arrive at the listed height.
10. Once I've given up, nobody sees me flying or circling, and nobody fakes for my sake.
11. Giving up changes nothing that happened before it, and takes no height from me.
12. Every pilot's totals account for their height: 1,000 m, plus "air gave", less "sink took", is where
    they ended, apart from rounding. Sinking air counts against "air gave".
13. In a contest, a pilot's total is the sum of their days' points, and a better result never scores less
    than a worse one that day.
14. Every rule of a single race holds on each day of a contest.
15. No pilot's trust rests on a thermal that they weren't inside.
16. Without `--contest`, nothing of a contest shows in a game, and `standings` and `next` aren't orders.
17. My row of `marks` agrees with the marks that my panel shows.
18. Looking at `marks` takes no time and changes nothing, so an empty line still carries on an interrupted order.
19. Once I'm no longer seen circling, a single circle of mine weighs no more in any estimate than a visit
    without one. The same goes for every rival.
20. Nobody is said to have come after a pilot whose circling didn't raise their estimate.
21. No rival stops in a thermal more than twice, and every rival's flight ends.

## Other rules
The game's `rules` page gives the sink rates and how the air behaves.
- Height is one of the instruments that opponents never see, so nobody can tell a climb from a fake by
  watching it. A landing or a finish is seen by all.
- Each thermal is under a cloud that everybody can see. All clouds look alike, and many have nothing
  worth stopping for.
- In the debrief, the player's belief is the estimate that the cockpit showed, unless they gave their
  own with `guess`. It's the last estimate while the cloud was unfelt, and just ahead, next door or the
  one that they were heading for, whichever order sent them there. It's taken as each move begins and
  when the player gives up. A rival's belief is taken in the same way.
- A cloud is "just ahead" if it's at most 18 km away, and its detour is at most 6 km and less than that
  distance. Both figures are those in the list of clouds. It's "next door" if it's 1 km away in any direction.
- A cloud's story tells of pilots in the order in which they first reached it, on the common clock. In a
  tie the player comes first, and then the rivals in that day's starting order. A fake shows the figures
  that the pilot weighed as it began.
- A rival who fakes, and then makes even one circle there in earnest, "FAKED a climb, then meant it". That line
  has all of their circles, and still counts as a fake. One who only fakes after climbing just "FAKED a climb".
- The debrief says that a pilot "came after" another if they reached a climb of under 1 m/s that they
  were heading for, expecting more than 1 m/s, where the other had circled. Crossing it doesn't count.
- Of those who circled, the one named is the pilot without whose visit the follower's estimate would have been
  lowest. Estimates are compared in whole cm/s, and ties go in the order You, Ines, Vera, Bruno, Otto. If nobody's
  circling raised the estimate, nobody is named and the follower counts as scouting. A fake's "following Ines"
  names the same pilot. For the player that goes by the cockpit's estimate, though a guess is still what they expected.
- Pilots start two minutes apart, in the order Ines, Vera, the player, Bruno, Otto, except after a
  contest's first day. Each is timed from their own start. Those who don't finish are ranked by the distance
  left, and equal results share a place.
- Distances are counted on a grid of 1 km hexagons. A move is one kilometre or one circle, in the air
  of the cell where it ends, and the others see it once it has ended.
- Reaching 0 m is a landing, even on the finish line. A climb's last circle may end above cloudbase.
- Flying through a cloud is enough to feel its strength.
- A pilot who lands on reaching a cloud hasn't turned it down, so that says nothing about its climb.
- A pilot's only circle under a cloud counts as a visit without circling in estimates alone, as `rules` says.
  The list still has "circled x1", and neither the news nor a fake's worth takes it as flying on.
- `go` flies the way that the list shows when the order is given: around the one turnpoint named, if any,
  and then straight to the cloud. An empty line carries on along that way, even after a page, a guess, a
  refused order or a change of speed. Typing `go` again is a new order, and flies what the list shows then.
- If an interrupted `go` is for a cloud that's now listed via a later turnpoint, the prompt says "an empty
  line carries on straight to p". An interrupted `direct` always says "carries on to p".
- An order is interrupted by new lift on the way, sinking below 250 m, reaching cloudbase, home coming into
  or out of reach, and, under `course`, a turnpoint. Nothing interrupts a final glide that's reachable.
- Reaching cloudbase ends a `climb`, and a `circle 10` even with circles still to make. An empty line then
  has no order to carry on with.
- A glide is also interrupted by news of an unfelt cloud. For the player's own, however far off, that's the
  first rival to fly on past it, or one who leaves it after three circles or fewer. For any other on the
  panel, it's the first rival to make two circles there.
- An order that's refused, a page, a guess and a change of speed take no time.
- A computer pilot never heads for a cloud that it has felt. If it comes back into a thermal of 1 m/s or more, and
  that glide ends below 250 m, it weighs the climb as on a first visit, unless it has already stopped there twice.
  On any other return it doesn't climb, and only fakes if it has never stopped there. A stop is a run of circles.
- A low rival may fly far back along the course for a climb.
- Pilots who are waiting to start count as worth fooling.
- In flight, `quit` or the end of the input gives up the race. The rivals fly on, and the debrief is printed.
  From that second they see the player as landed where they are, even at the start. Moves chosen in that
  second or later allow for it, and earlier ones stand. The player's circles stay counted, as a stay that
  has ended, and giving up under a cloud after one circle or none says nothing about its climb. The results
  list the player as "gave up".
- On the `marks` page, a rival has found a mark once the move that took them into the thermal and the marker's
  second circle have both ended, in either order. It's counted once the player has been inside that thermal
  too. Until then, a line below the table names its cloud as left out. So the player's own row and column,
  and the marks carried from yesterday, are always complete.
- The rows and columns of `marks` are always You, Ines, Vera, Bruno, Otto, even for a pilot at the start or down.

### In a contest
README.md gives the points, the start order, the marks that are carried and how a contest ends.
- A `--contest` outside 2 to 10, or a last day number above 9223372036854775807, is refused on standard
  error, with no game and exit code 2. Every contest that starts exits with 0, even if it's cut short.
- Each day opens with its day number, its place in the contest and its start order.
- The start order decides when each pilot sets off, and so the order of a story's lines. The panel, the list
  of clouds and the rest of the debrief name the pilots in the same order every day.
- A mark is two or more circles in one thermal, and it's poor if the climb is under 1 m/s. It counts even if
  it was made after the counting pilot had left, landed or given up.
- The panel shows a rival's marks while they're at the start or flying, and not once they're down.
- Speed, guesses and any interrupted order begin afresh each day.
- The standings list equal totals in the order in which they would start.
- In flight, `standings` repeats what followed the last debrief, so its start order and marks are today's.
  It takes no time and keeps an interrupted order, as a refused `next` does.
- The end of the input in flight prints the debrief and standings that `quit` would, and then ends the contest.
