# Notes

## Rules that must always hold
1. My pointer is always on a real pixel of a screen that's plugged in, even after I unplug one.
2. However fast I move, the pointer never jumps a barrier.
3. A confined pointer is always inside a region of my latest confinement. While that lasts, a region that stops showing counts again as soon as it shows, so a screen that drops out and returns unchanged has all its regions again.
4. A corner fires once per push. It's then quiet, and nothing fires until I've left it. I leave it when the pointer is moved or placed, even on its own pixel, and comes to rest outside the margin that's then in force. If the corner is quiet when its screen goes, I haven't left it while that place is remembered, and pushing in that time doesn't count later. Going back keeps it quiet, unless new settings or a changed screen have put the place outside the margin. Forgetting the place without going back counts as leaving.
5. When I cross to a screen that's straight ahead, the pointer keeps its physical height.
6. The pointer never sticks where there's a way on: gaps and ledges are bridged, and a resistant edge gives way if I keep pushing, even if I slip back by up to `edge_slack`. Where this clashes with rule 5, that one wins. README.md gives the known limits of this rule and rule 8.
7. Making a corner hot never closes the way to a screen that lies only diagonally.
8. If I keep pushing diagonally at an open way to such a screen, I get through, whether the two axes arrive together or take turns.
9. When screens are made from a layout, a monitor that's wholly left of or above another in the layout is placed so on the desk, with at least both bezels between them.
10. While I'm confined to rectangles of the layout and the screens don't change, my point is inside one.
11. Warping to my own pixel or my own point, however often and whatever the settings, is never refused, and never moves the pointer or interrupts a push.
12. Once I've moved or warped the pointer to another pixel, no returning screen sends it back to a place from before that.
13. Unplugging and plugging back a screen that the pointer isn't on, and isn't waiting for, never changes its pixel.
14. Pushing that came before the clock went back never counts toward a crossing or a firing. Any movement that comes at an earlier time than the one before it starts every push again and forgets the heading, even if neither movement pushes, and whatever was called between them.

## Other rules
### Moving and crossing
- A movement is a staircase of one-micrometer steps, spread evenly. Where two steps are due together, the horizontal one goes first. A step that's blocked is dropped, and crossing any gap takes one step.
- An edge leads to the nearest point of the screen beyond it that needs the least sideways shift. A tie goes to the one with the narrower gap, and then to the one that was listed first.
- A bridge that shifts the pointer is closed by any barrier that it would meet by sliding along the edge and then crossing straight.
- A barrier may hang off its screen, and ends at that screen's edge. One that misses the screen altogether is refused.
- Only leaving a screen is resisted, and where several resistances apply, the strongest counts. What the push uses up is lost, and the rest of the movement carries on.
- A push against an edge survives sliding along it. It starts again if the pointer is placed elsewhere or pauses too long, or if a change of screens moves that edge.
- Backing off ends a push only when a step away from the edge leaves the pointer more than `edge_slack` from it. Backing off and returning neither add to the push nor take from it, and count as part of a pause. Each edge has its own push, even two opposite ones.
- New settings take effect when the pointer is next moved or placed. A push carries on, and all that it has pushed so far counts.

### Diagonal screens
- A step doesn't go to a screen that lies only diagonally if a screen is straight ahead of it, or if one is straight ahead of the corner's other edge and the diagonal screen isn't wholly nearer.
- A movement with no part along one axis still heads the way of the last movement that had a part along it, if that came at most `max_pause` earlier. This heading only lets a step that has no way out by itself reach a diagonal screen, as a diagonal movement's step would, also through a hot corner. It adds no distance and no push, so each axis pushes against a resistance by itself, and starts again if that axis pauses too long.
- The heading is forgotten when the pointer is placed elsewhere, but not when it crosses to another screen.

### Hot corners
- A hot corner doesn't hold a step that would lead to a screen that lies only diagonally, were the corner not hot. That step meets the usual resistance, and makes no pressure. The corner holds every other step: a straight push, a diagonal one whose way is closed, and one to a screen that stands beside it.
- A corner is rounded up to whole pixels, and neither it nor its margin goes past the middle of the screen.
- Pressure is the movement that the corner's two screen edges stop, added together. A barrier or a region's border further in doesn't make any. Corners work while the pointer is confined, if it can reach them.
- A push on a corner starts again if the pointer leaves the corner, pushes on another or pauses too long. Only a movement that pushes, and ends in the corner, can fire it.
- On a screen that's one pixel wide or high, corners share pixels. The first that was made hot is the one that works.

### Placing and confining
- Warping, confining and rearranging place the pointer without moving it along a path, so barriers don't stop them, and they report no crossing.
- A warp to another pixel goes to its middle.
- No confinement or change of screens ends a push if it leaves the pointer on its pixel and its screen as it was, whatever the settings. A screen is as it was if it has the same place, size and resolution, whatever its barriers, controls and corners.
- When its screen is moved or remeasured, the pointer stays on its pixel. When the resolution changes, it keeps its fraction of the way across and down. The same goes for a place that it goes back to.
- A confined pointer passes between regions that touch or overlap, and over a bridge whose two ends are both in regions.
- Confining anew or releasing discards all the old regions, even those that don't show. So does a call after which none shows.

### Going back
- A place is remembered with no time limit. It's forgotten when its screen returns, whether or not the pointer goes back, or when a movement or a warp ends on another pixel than it started from. Confining the pointer or changing the other screens doesn't forget it, even if that puts the pointer on another pixel.
- Only the first place is remembered. If the screen that the pointer was sent to goes too, that one isn't waited for, even if it goes in the same call that brings the first one back.
- A confined pointer goes back with its screen if the place is inside the confinement after that call, or the call ends the confinement.

### The layout
- A screen's rectangle can't be empty. Rectangles may touch, and a screen needn't have one.
- A pixel's point is the unit that holds its middle, and a warp to a point goes to the pixel that holds that unit's middle. A middle on a border belongs to the later unit or pixel.
- A warp to any point but the pointer's own is refused if its pixel is outside the confinement, even if the point is inside a rectangle that the pointer was confined to.
- A confinement to rectangles stays with its pixels if the layout changes. It has one region for each rectangle and each screen with a pixel whose point is inside, in that order. A rectangle may reach any distance past the screens, but is refused if it has no such pixel.
- If either side of a monitor's size is 0, both come from its rectangle, at 96 units to 25.4 mm, rounded down to micrometers. A size that's given has its sides swapped if it's wider than high and the pixels are higher than wide, or the reverse. A negative side is refused, even if the other is 0.
- Monitors are placed from a layout in five steps:
  1. The first goes at (0, 0).
  2. The next is the unplaced one of the nearest pair of an unplaced and a placed monitor, by their rectangles' gaps across and down, added. Ties go to the longest stretch shared on either axis, then the first listed unplaced one, then the first listed placed one.
  3. On an axis where the two share no stretch, the new one goes on its side of the other, with both bezels between the pictures.
  4. Where they share one, and their starts or their ends are flush, but not both, the pictures are flush there too, unless a third rectangle, placed or not, touches a stretch of either of their facing edges. Otherwise the stretch's exact middle is level on both, measured from each picture's start and rounded down.
  5. When all are placed, each moves right and down, even the first, by the least that makes rule 9 true.
- Only where a screen ends up after step 5 has to be within 2^31 micrometers of the origin. A bezel has no upper limit of its own.
