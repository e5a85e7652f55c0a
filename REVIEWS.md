# Reviews

## 2027-01-09, at 2bafe98
**No bug found.**

### What I tried
I read all the code, and called the package from a separate program that added it as a user would.
- The README's two examples, which print what they say.
- 20,000 runs in which monitors drop out and return in any order, some with other pixels, among movements, warps and echoes. All 137,199 returns, and every call that should leave the pixel alone, agreed with a plain reading of the ticket.
- 5,000 layouts of 2 to 9 real monitors. Every screen could be reached from every other, even with every corner hot. With one density and no bezels, each monitor was placed just where its rectangle says.
- Returning to a screen that's turned, tiny or much finer, and the smallest and largest numbers as pixels, points, rectangles, bezels and times.
- Speed. On 64 screens no movement took over 0.02 ms. In a round confinement of 2,160 one-row regions, a diagonal of 1 mm takes 2 ms, and a flick 0.4 s.

### For the owner to decide
Each of these follows NOTES.md, but could hurt a user. The worst is first. The monitor is screen 1, with 2400 by 1360 pixels and 600 by 340 mm, at (0, 0). The laptop is screen 2, with 3000 by 2000 pixels and 300 by 200 mm, at (600 mm, 140 mm). "The layout" is the one in README.md, and the settings are the defaults.

1. **One push fires a corner twice if its screen drops out.** Make the monitor's top left hot, warp to its (0, 0), and move (-1 mm, 0) every 10 ms for 3 s. Unplug the monitor at 500 ms, and plug it back at 1,500 ms. The corner fires at 250 ms and again at 1,740 ms, though the hand never let up. Without the drop, it fires once. Being sent to the laptop counts as leaving the corner. Should it, when SPEC.md says "once per push"?
2. **A pointer that's confined to a window across two screens can be trapped in one half.** In the layout, confine it to the rectangle (2000, 360, 800, 200). A push right crosses to the laptop from all 200 of the monitor's rows, but a push left comes back from none of the laptop's 400. With (2000, 400, 800, 100), no row crosses either way. The halves touch in the layout, but aren't level on the desk. Should a bridge lead to the nearest allowed pixel?
3. **A short drop shuts a confined pointer out of a screen, and the caller isn't told.** In the layout, warp to the monitor's (300, 960), and confine to (0, 0, 3900, 1360), which is everything. Unplug the monitor and plug it back. Both calls report the laptop's (0, 1001), with `has_ended_confinement` false, and a push of 500 mm to the left stays there. Only `confinement()` shows that a region went. This is the open question in NOTES.md, but the pointer can't even be moved back by hand.
4. **The pointer sticks at a ledge beside a screen that it may enter.** Put a second monitor at (900 mm, 0), with a barrier on its whole left edge. From the first monitor's (2399, 100), a push of 100 mm to the right goes nowhere, though the laptop touches that edge lower down and is open. It's the same without the barrier, if the pointer is confined to the first monitor and the laptop. Should an edge try the next screen when the first is closed, as rule 6 suggests?

Two gaps that the owner has accepted are as described: no movement reaches the middle of an X, and barriers on two screens don't join by themselves.
