# Reviews

## 2027-01-09, of ec70b50
**No bug found.**

What I tried, all through the built program:
- Every day that can be drawn at random, 0 to 99,999, giving up at the start. None crashed or hung. The
  rivals' totals fit their results, and any five clouds in a row had a climb of 1.5 m/s or more.
- 3,000 races and contests (12,000 days), mixing sensible and random orders, with `look`, `clouds` and
  `marks` before each order. A checker that only reads the screen worked out every entry of `marks` and its
  left-out line, including pilots who had landed under a cloud. It also checked your row against the panel,
  the listed kilometres, final glides, points, places, start orders and carried marks. Each game printed
  the same bytes when it was replayed without those pages.
- Odd orders (capitals, CRLF, bad UTF-8, `nan`, the largest count of circles), the smallest and largest day
  numbers, bad options, closed input, and the program piped into itself.
- A contest day of 100,000 circles with `marks` after each, which took under 2 s.

### For the owner to decide
1. **`marks` shows less than its ticket asks for.** This is the open question in NOTES.md. With `--day 5`,
   type `circle 3` and `marks`. Vera is under b, where Ines made three circles in a poor climb, so by the
   ticket Vera has 0/1 for Ines. The page has 0/0, and a line says that marks under b are left out. It's
   common: 53% of the pages in my games had that line. So a player can think that one rival still believes
   another who has been caught out. Your own row and column were always complete. Showing the rest would
   tell you the climb under a cloud that you haven't felt, which rule 4 forbids.
2. **Pilots who are waiting to start count as worth fooling.** With `--day 5`, `quit` at once. Vera still
   fakes under b, though you're down, Ines has been there, and Bruno and Otto are at the start. That seems
   sensible, but README.md called it proved that a fake needs somebody "seen flying". I've corrected
   README.md, and not counted it as a bug.

## 2027-01-09, of e67cdc6
**No bug found.** I looked where the review above didn't.

What I tried:
- 4,000 single races (46,000 orders), mixing sensible and random orders, against a separate model of the
  player's flight that takes its sky from a debrief. It checked heights, times, `log`, `map`, every interruption,
  and the rivals' news (true, and none missed). In the debrief it checked the map, the player's beliefs and
  guesses, the errors, and that each story agrees with the table and the count of fakes.
- The rivals' results and tracks on days 0 to 19,999, giving up at the start. The tracks came from a scratch
  copy with only `main` replaced, and the built program printed the results quoted below.
- A real terminal, with Ctrl-D in flight, in mid-line and between days. Also a line of 100 MB, a last line with
  no ending, a folder as input, and numbers such as `+2.5`, `2,5` and `1,100`.

### For the owner to decide
None of these breaks a rule in NOTES.md, but a player could notice each.
1. **The debrief can credit you with a lure that wasn't yours.** With `--day 7`, type `go a`, two empty lines,
   `course` and `quit`. Ines and Vera each faked three circles under a, and "Bruno came after Ines, expecting
   2.6". Add `circle 1` before `course`, and it's "Bruno came after you, expecting 2.5". He was coming anyway,
   and your circle lowered his hopes. NOTES.md doesn't say who is named when several pilots have circled.
2. **Once you've flown on, one circle fools as well as two, and is never held against you.** In that game,
   Bruno expects 2.5 and Otto 2.1 after either `circle 1` or `circle 2`. With `--contest 2`, two circles give you a
   poor mark with every rival, and one gives you none. `rules` only says that "two circles catch the eye".
3. **A rival who is low may fly a long way back.** On 310 of the 20,000 days, one lost 10 km or more. On day
   11259, Vera gets within 8 km of home, goes 25 km back, and finishes after 147 km. On day 14651 she gets
   within 71 km, turns back, and lands 82 km out, which scores nothing in a contest.
4. **A rival will land sooner than stop in a thermal twice,** as NOTES.md has it. On day 19492, Ines reaches p
   at under 30 m, knowing that it gives +3.3 m/s, flies through it and lands 1 km on. On 11 of the 20,000
   days, a rival crossed a climb of 2 m/s or more at under 400 m, and later landed.
5. **A fake that turns into a real climb is told as one long fake.** On day 8248, "Bruno FAKED a climb, and made
   13 circles", though a fake is three at most. That was 15 of 49,161 fakes.
6. **A cloud that you only come near as you land has no belief in the debrief.** With `--day 27180`, type
   `direct s` and three empty lines. You land 1 km from u, which has `-`. That follows NOTES.md, where beliefs are
   taken as a move begins, but README.md promises one for each cloud that a pilot "came within 1 km of".
