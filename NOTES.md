# Notes
README.md defines a mark, and has the rules for beliefs, `marks` and contests.

## Rules that must always hold
1. My height changes only by the published sink rates and the air that I really flew through. The same
   goes for every rival.
2. If my final glide is reported as reachable, I get home in still air.
3. Opponents see where I am, whether I'm circling and whether I've landed or finished. They never see my
   instruments, which include my height, so nobody can tell a climb from a fake by watching it.
4. Nobody knows a thermal's strength until they've been inside it. Flying through is enough.
5. Flying faster costs more height for each kilometre in still or rising air, and never less in any air.
6. Nobody finishes without flying the whole course, turnpoints in order.
7. The debrief shows the real sky beside what each pilot believed before finding out.
8. `go` flies the way that's listed when I give the order: around the one turnpoint named, if any, and then
   straight to the cloud. Carried on to its end, that's exactly the listed kilometres, unless I land or finish
   first. In still air, at the speed that the list was worked out for, I arrive at the listed height. Typing `go`
   again is a new order, and flies what the list shows then.
9. A page (`marks` included), a guess, a change of speed or a refused order takes no time, and an empty line still
   carries on an interrupted order. Looking at a page changes nothing.
10. I give up a race by `quit` in flight, or by the end of the input. From that second the rivals see me as
    landed where I am, even at the start, so nobody sees me flying or circling, or fakes for my sake. It takes no
    height from me, and changes nothing that happened before: earlier moves stand, and my circles stay counted, as
    a stay that has ended. The rivals fly on, and the debrief lists me as "gave up".
11. Every pilot's totals account for their height: 1,000 m, plus "air gave", less "sink took", is where
    they ended, apart from rounding. Sinking air counts against "air gave".
12. Once a pilot is no longer seen circling, their only circle under a cloud weighs in every estimate just as a
    visit without circling does. That's in estimates alone: the list has "circled x1", and neither the news nor a
    fake's worth takes it as flying on.
13. Nobody is said to have come after a pilot whose circling didn't raise their estimate. Of those who circled, the
    one named, there and in a fake's "following Ines", is the pilot without whose visit the estimate would have been
    lowest. Estimates are compared in whole cm/s, and ties go in the order You, Ines, Vera, Bruno, Otto. If nobody
    raised it, the follower counts as scouting. For me that goes by the cockpit's estimate, though a guess is still
    what I expected.
14. No rival stops in a thermal more than twice, and every rival's flight ends. A stop is a run of circles. Within that
    limit, a rival whose glide back into a thermal of 1 m/s or more ends below 250 m weighs the climb as on a first
    visit. On any other return they don't climb, and only fake if they've never stopped there.
15. No pilot's trust rests on a thermal that they weren't inside.
16. My row of `marks` agrees with the marks that my panel shows.
17. In a contest, a pilot's total is the sum of their days' points, and a better result never scores less
    than a worse one that day.
18. Every rule of a single race holds on each day of a contest.
19. Without `--contest`, nothing of a contest shows in a game, and `standings` and `next` aren't orders.

## Other rules
### Flying
- The game's `rules` page gives the sink rates and how the air behaves. Everybody can see every cloud, and many
  have nothing worth stopping for.
- Distances are counted on a grid of 1 km hexagons. A move is one kilometre or one circle, in the air
  of the cell where it ends, and the others see it once it has ended.
- Reaching 0 m is a landing, even on the finish line. A climb's last circle may end above cloudbase.
- Each pilot is timed from their own start. Those who don't finish are ranked by the distance left, and equal
  results share a place.
- A pilot who lands or gives up under a cloud hasn't turned it down. After one circle there or none, that says
  nothing about its climb.
- A rival with no cloud ahead in safe reach heads for the likeliest one that they can glide to, even far back along
  the course, unless they can glide home.

### Interruptions
- An order is interrupted by new lift on the way, sinking below 250 m, reaching cloudbase, home coming into
  or out of reach, and, under `course`, a turnpoint. Nothing interrupts a final glide that's reachable.
- A glide is also interrupted by news of an unfelt cloud. For the player's own, however far off, that's the
  first rival to fly on past it, or one who leaves it after three circles or fewer. For any other on the
  panel, it's the first rival to mark it.
- Once cloudbase has ended a `climb` or a `circle 10`, an empty line has no order to carry on with.
- If an interrupted `go` is for a cloud that's now listed via a later turnpoint, the prompt says "an empty
  line carries on straight to p". An interrupted `direct` always says "carries on to p".

### The `marks` page
- A rival has found a mark once the move that took them into the thermal and the marker's second circle have both
  ended, in either order. A mark counts even if it was made after they had left, landed or given up, and the same
  goes for the player. The player's own row and column, and the marks carried from yesterday, are always complete.
- The rows and columns are always You, Ines, Vera, Bruno, Otto, even for a pilot at the start or down. The panel
  shows a rival's marks while they're at the start or flying, and not once they're down.

### The debrief's stories
- A cloud's story tells of pilots in the order in which they first reached it, on the common clock. In a
  tie the player comes first, and then the rivals in that day's starting order. A fake shows the figures
  that the pilot weighed as it began.
- A rival who fakes, and then makes even one circle there in earnest, "FAKED a climb, then meant it". That line
  has all of their circles, and still counts as a fake. One who only fakes after climbing just "FAKED a climb".
- A pilot "came after" another if they reached a climb of under 1 m/s that they were heading for, expecting more
  than 1 m/s, where the other had circled. Crossing it doesn't count.

### In a contest
- A `--contest` outside 2 to 10, or a last day number above 9223372036854775807, is refused on standard
  error, with no game and exit code 2. Every contest that starts exits with 0, even if it's cut short.
- Each day opens with its day number, its place in the contest and its start order. Speed, guesses and any
  interrupted order begin afresh.
- Whatever the start order, the panel, the list of clouds and the debrief, apart from its stories and results, name
  the pilots in the same order every day.
- The standings list equal totals in the order in which they would start.
- In flight, `standings` repeats what followed the last debrief, so its start order and marks are today's.
  Rule 9 covers it, and a refused `next`.
- The end of the input in flight prints the debrief and standings that `quit` would, before it ends the contest.
