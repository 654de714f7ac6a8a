# Reviews

## 2027-01-09, of ec70b50
**No bug found.**

What I tried, all through the built program:
- Every day that can be drawn at random, 0 to 99,999, giving up at the start. None crashed or hung. The
  rivals' totals fit their results, and any five clouds in a row had a climb of 1.5 m/s or more.
- 3,000 races and contests (12,000 days), mixing sensible and random orders, with `look`, `clouds` and
  `marks` before each order. A checker that only reads the screen worked out every entry of `marks` and its
  left-out line, including pilots who had landed under a cloud. It also checked your row against the panel,
  the listed kilometres, final glides, points, places, start orders and carried marks. Each game printed
  the same bytes when it was replayed without those pages.
- Odd orders (capitals, CRLF, bad UTF-8, `nan`, the largest count of circles), the smallest and largest day
  numbers, bad options, closed input, and the program piped into itself.
- A contest day of 100,000 circles with `marks` after each, which took under 2 s.

### For the owner to decide
1. **`marks` shows less than its ticket asks for.** This is the open question in NOTES.md. With `--day 5`,
   type `circle 3` and `marks`. Vera is under b, where Ines made three circles in a poor climb, so by the
   ticket Vera has 0/1 for Ines. The page has 0/0, and a line says that marks under b are left out. It's
   common: 53% of the pages in my games had that line. So a player can think that one rival still believes
   another who has been caught out. Your own row and column were always complete. Showing the rest would
   tell you the climb under a cloud that you haven't felt, which rule 4 forbids.
2. **Pilots who are waiting to start count as worth fooling.** With `--day 5`, `quit` at once. Vera still
   fakes under b, though you're down, Ines has been there, and Bruno and Otto are at the start. That seems
   sensible, but README.md called it proved that a fake needs somebody "seen flying". I've corrected
   README.md, and not counted it as a bug.
