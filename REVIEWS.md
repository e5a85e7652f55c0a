# Reviews

## 2027-01-09, at 2bafe98
**No bug found.**

### What I tried
I read all the code, and called the package from a separate program that added it as a user would.
- The README's two examples, which print what they say.
- 20,000 runs in which monitors drop out and return in any order, some with other pixels, among movements, warps and echoes. All 137,199 returns, and every call that should leave the pixel alone, agreed with a plain reading of the ticket.
- 5,000 layouts of 2 to 9 real monitors. Every screen could be reached from every other, even with every corner hot. With one density and no bezels, each monitor was placed just where its rectangle says.
- Returning to a screen that's turned, tiny or much finer, and the smallest and largest numbers as pixels, points, rectangles, bezels and times.
- Speed. On 64 screens no movement took over 0.02 ms. In a round confinement of 2,160 one-row regions, a diagonal of 1 mm takes 2 ms, and a flick 0.4 s.

### For the owner to decide
Each of these follows NOTES.md, but could hurt a user. The worst is first. The monitor is screen 1, with 2400 by 1360 pixels and 600 by 340 mm, at (0, 0). The laptop is screen 2, with 3000 by 2000 pixels and 300 by 200 mm, at (600 mm, 140 mm). "The layout" is the one in README.md, and the settings are the defaults.

1. **One push fires a corner twice if its screen drops out.** Make the monitor's top left hot, warp to its (0, 0), and move (-1 mm, 0) every 10 ms for 3 s. Unplug the monitor at 500 ms, and plug it back at 1,500 ms. The corner fires at 250 ms and again at 1,740 ms, though the hand never let up. Without the drop, it fires once. Being sent to the laptop counts as leaving the corner. Should it, when SPEC.md says "once per push"?
2. **A pointer that's confined to a window across two screens can be trapped in one half.** In the layout, confine it to the rectangle (2000, 360, 800, 200). A push right crosses to the laptop from all 200 of the monitor's rows, but a push left comes back from none of the laptop's 400. With (2000, 400, 800, 100), no row crosses either way. The halves touch in the layout, but aren't level on the desk. Should a bridge lead to the nearest allowed pixel?
3. **A short drop shuts a confined pointer out of a screen, and the caller isn't told.** In the layout, warp to the monitor's (300, 960), and confine to (0, 0, 3900, 1360), which is everything. Unplug the monitor and plug it back. Both calls report the laptop's (0, 1001), with `has_ended_confinement` false, and a push of 500 mm to the left stays there. Only `confinement()` shows that a region went. This is the open question in NOTES.md, but the pointer can't even be moved back by hand.
4. **The pointer sticks at a ledge beside a screen that it may enter.** Put a second monitor at (900 mm, 0), with a barrier on its whole left edge. From the first monitor's (2399, 100), a push of 100 mm to the right goes nowhere, though the laptop touches that edge lower down and is open. It's the same without the barrier, if the pointer is confined to the first monitor and the laptop. Should an edge try the next screen when the first is closed, as rule 6 suggests?

Two gaps that the owner has accepted are as described: no movement reaches the middle of an X, and barriers on two screens don't join by themselves.

## 2027-01-09, second review, at 8357926
**One small bug found.** The monitor and the laptop are those above, and the settings are the defaults unless they're given.

### What I tried
I read the code and the two earlier tickets that add features, and called the package from a separate program. I looked at pushes, clocks and reaching screens, and didn't repeat the runs above.
- 20,000 runs on real-sized desks with barriers, controls, hot corners, confinements, unplugging and new settings. Each was repeated three times: mirrored, moved as far as the desk's limit, with other ids and with the clock offset. Every position, crossing and firing agreed.
- Every way out of every edge pixel, on 700,000 small desks of 2 to 8 screens. With up to four, every screen can be reached. With more, about 1 desk in 3,000 has one that can't, and those that I looked at are the accepted X. That also happens where a corner's edge leads over a ledge, though rule 6 says "straight".
- The same on 100,000 desks with every corner hot, which found case 5 below.
- 3.6 million long movements, most with a small `max_gap`. None came back to a screen that it had left.
- Clocks that go back, a shaky push, and a flick along 1,000 controls, which takes 7 ms.

### Bugs
1. **A push can carry on after the clock goes back,** if a movement that doesn't push comes in between. NOTES.md says that a push on an edge or on a corner starts again "if the clock goes back", and README.md says so of corners. A heading is forgotten in just this case. The harm is small: a crossing or a firing comes early, for a caller whose timestamps arrive out of order, as two devices' may. For both inputs, make the monitor's top left hot, and set `edge_resistance` to 20 mm.
   - **Edge.** Warp to the monitor's (2399, 960). Move (15 mm, 0) at 1,000 ms, (0, 1 mm) at 1,100 ms and (15 mm, 0) at 1,050 ms. The pointer should stay at (2399, 964), since the new push is only 15 mm. It crosses to the laptop's (98, 1011).
   - **Corner.** Warp to the monitor's (0, 0). Move (-10 mm, 0) at 1,000 ms and at 1,100 ms, (0, 1 mm) at 0 ms, and (-10 mm, 0) at 1,200 ms. Nothing should fire, since the new push is only 10 mm and has lasted no time. The last movement fires the corner.

   Each gives the right answer if the (0, 1 mm) also pushes by one micrometer.

### For the owner to decide
These follow NOTES.md too, and are numbered on from the four above.

5. **Hot corners can cut off a whole screen that overlaps its neighbors by 3 mm or less.** Make screens from a layout of three monitors like screen 1, without bezels, whose rectangles start at (0, 1355), (2400, 0) and (4800, 1355). So the middle one is raised, and five units short of lying diagonally. Make the left one's top right and the right one's top left hot. In 200,000 random gestures the pointer never entered the middle one, and without the hot corners it did 13,785 times. With 1360 or 1340 in place of 1355, it gets in, hot or not. Should a corner give way to a screen that only its own pixels lead to, as it does to a diagonal one?
6. **A tremor that's too small to see keeps a resistant edge shut.** Give the monitor the control (2384, 0, 16, 1360), and warp to its (2399, 960). Move (1 mm, 0) every 10 ms, but make every 15th movement (-1 micrometer, 0). After 10 s and over 900 mm of pushing, the pointer hasn't crossed, or once left its pixel. With (0, 0) for those, it crosses on the 22nd. A push on a corner lasts until the pointer leaves the corner. Should backing off from an edge count only once the pointer leaves its pixel?
