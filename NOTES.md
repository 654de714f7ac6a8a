# Notes

## Open questions about the spec
- Is height one of the instruments that opponents never see? It's taken to be, so nobody can tell a
  climb from a fake by watching it. A landing or a finish is seen by all.
- The spec doesn't say how a pilot would find a thermal. Here each one is under a cloud that everybody
  can see. All clouds look alike, and many have nothing worth stopping for.
- The program can't know what the player believed. The debrief uses the estimate that the cockpit
  showed, unless the player gave their own with `guess`.

## Rules that must always hold
1. My height changes only by the published sink rates and the air that I really flew through. The same
   goes for every rival.
2. If my final glide is reported as reachable, I get home in still air.
3. Opponents see where I am and whether I'm circling, and never my instruments.
4. Nobody knows a thermal's strength until they've been inside it.
5. Flying faster always costs more height for each kilometre.
6. Nobody finishes without flying the whole course, turnpoints in order.
7. The debrief shows the real sky beside what each pilot believed before finding out.
