# The House Under Wraps

A puzzle in a web page. A house is hidden in a huge soft wrapper, and you have to get it down a crooked street.

1. **Measure.** Click on any side of the yard, and a barrier slides in until it meets the house. Each touch presses the wrapper flat, and a flag springs up at each corner that your touches prove.
2. **Draw.** Pin out the footprint on the grid's pegs.
3. **Load.** Turn and shift your drawing on the trailer, until it fits the room that the street leaves.
4. **Move.** The wrapper comes off, and the real house makes the trip.

There's a star for delivering the house, one for proving and drawing every corner, and one for keeping within par. Six houses are drawn by hand, and more are invented after those. It works with a mouse, a finger or the keyboard.

It's written in Stet, whose pages are experimental. This one has been tried only in Chromium.

    stet run --watch    # serves the page, and needs Node 22.15 or later
    stet test           # runs the tests, some of them in Chromium
    stet prove          # proves the claims

## The rules

These are proved, for every house and any touches, in whole numbers with no rounding. The claims are in site/src/rules/.

- **A footprint has no dents, and its corners are on whole grid points.** That goes for the house and for your drawing.
- **A touch is true.** The barrier's line meets a corner of the house, and has passed none.
- **The possible outline always contains the house.** The outline is the part of the wrapper that no barrier has swept. Its pegs are exactly those that no barrier has passed, and every real corner is among them. A barrier that has passed none of three corners has passed no point between them.
- **The possible outline never grows.** A touch adds one line and keeps the earlier ones, so no peg ever comes back.
- **A corner is proved only when the touches force it.** It's a corner of every footprint under the wrapper that would have given the same touches.
- **Three well-chosen touches prove a corner.** They always do if they cross at a possible peg, and come from three directions within less than half a turn.
- **Each real corner that's outside your drawing is among the pegs that you're warned of.** Deciding whether a peg is outside a drawing is only tested.
- **You can't spend more than your allowance,** and a touch that's refused costs nothing.

These are only tested.

- What the page draws and says. That includes the wrapper's shape, which is worked out in floating point, and is tested on random houses to hold just the possible pegs and never to gain area.
- The string goes round all your pins, and each bearing gives a direction within half a degree of it.
- A corner that the touches force does get its flag, and "That's the whole house" is said only when it is. (A corner that's forced just because the other possible pegs are all in one line gets no flag.)
- The trip, the stars and what's saved. Collisions are looked for at every fifth of a grid square along the route, so a very slight graze can pass.
- The house can get down its street, which is tested for the first twelve jobs. Each street is built round a trip that works.
- The white space on the trailer is a guide. On three streets, its edge is tested to be within 0.15 of a square of the truth. The sentence beside it comes from the same check as the trip.

## Where the brief was silent

- A touch gives the barrier's line, but not the point of contact.
- "Any direction" is any whole degree. At 32 notches the barrier lies along a row of pegs, and a touch costs one. Between them its line passes through a single peg and gives a corner away, so that costs three.
- Par is what a simple strategy needs to find the whole house without peeking. You may use four touches more than par.
- After a crash you can reload with the true footprint, for the delivery star alone.
- The browser remembers your best stars and which job you're on. A reload starts that job again.

## The code

In site/src/, rules/ has the exact rules, geometry/ and street/ have the floating-point shapes and the trip, and none of those has any state. game.stet, barrier.stet and drive.stet hold the state, and views/ draws it.

The page uses Stet's look, icons, tabs and dialogs. It leaves out extra/zoomable, since each picture fits whole and dragging is needed for play, and widgets/shortcuts, since its few keys belong to the control in focus. Advice stays beside the picture, and isn't in widgets/toasts, because it describes the present state.
