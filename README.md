# The House Under Wraps

This is a puzzle in a web page. A house is hidden in a huge soft wrapper, and you have to get it down a crooked street. You feel for it with a sliding barrier, draw its footprint, set it on a trailer and watch the trip. The aim is to learn enough of its shape from as few touches as you can. It works with a mouse, a finger or the keyboard.

## Running it

It's written in Stet, whose pages are experimental, and it has been tried only in Chromium.

    stet run --watch    # serves the page, and needs Node 22.15 or later
    stet test           # runs the tests, which need Chromium and take several minutes
    stet prove          # proves the claims

### A first job

The page opens on job 1, The Potting Shed.

1. Click the notches at 0, 90, 180 and 270. The wrapper is pressed into a box, and Touches reads "4 of 13".
2. Press "Draw the footprint", and then "Pin round the wrapper". The page says "The whole house is certain to be inside your string."
3. Press "Load the trailer". The forecast is Risky, since the box lies across the road.
4. Set Turn to -90°. The forecast becomes Certain.
5. Press "Drive off". When the trip ends, the page says "The Potting Shed has arrived. You used 4 touches, and par is 9." You have two stars.

For all three, press "Do this one again", and push from 0, 45, 90, 117, 135, 153, 270 and 315. That puts a flag on every corner. On Draw, press "Pin the flags", and then load, turn and drive as before.

## The rules

### These must always hold

- Whatever is in the saved data, the possible outline contains the real house, a flag is only on a corner that the touches force, and no more than the allowance is spent.
- Short of a damaged save or play in another tab, nothing in an attempt gives back a touch, grows the possible outline or forgets that the house was shown. That includes coming back to the page in any way.
- Zooming, or scrolling from the lawn, never spends a touch, and tapping a button twice on the same spot never sets a slider.
- Until a crash has shown the house, the forecast and its marks go only by the touches, the street and the load's position.
- After "Certain" the house always arrives, and after "Sure to crash" it never does. While the load is left alone, no push, pin or reopening undoes a "Certain".
- No house arrives from outside the white space.
- Each star is earned exactly by its rule.
- A change that's undone straight away leaves the job exactly as it was. Undo on Draw never moves the load, and Undo on Load never changes a pin.

### Measure

- A house has no dents, and its corners stand on pegs, which are whole grid points.
- A push slides the barrier in from any whole degree until it touches the house. You learn its line, but not the point of contact. The pegs that no barrier has passed are the *possible* ones, and a flag marks each corner that's proved.
- At 32 notches the barrier lies along a row of pegs, and a touch costs one. Between them it gives a corner away, and costs three. A push that's repeated or can't be paid for is refused, and costs nothing.
- Par is what a simple strategy needs to find the whole house without peeking. Your allowance is four more than par.
- A click or a tap on the yard pushes, and so does dragging the barrier in. A finger or a pen can drag it only from outside the lawn, and a second finger anywhere on the page lets go of it.
- Measure invites you to try the wrapper on the trailer. After that it shows the forecast, the marks and the white space. "That's the whole house" isn't green while there's a forecast other than Certain.

### Draw

- Only possible pegs can be pinned, and a barrier knocks out any pin that it sweeps over.
- Your *drawing* is a string drawn tight round your pins. Draw circles the possible pegs that it leaves out.
- The *worst case* is a string drawn tight round all the possible pegs. "Pin round the wrapper" replaces your pins with its corners.

### Load

- Load can be opened at any time before the trip, but driving off needs a drawing. The trailer shows the worst case, the flags and any drawing, in the *white space*, which is the room that the street leaves.
- When Load first opens in an attempt, the crane grips the middle of the drawing, or of the worst case if there's none. After that, pushing and pinning never move the load. "Center the load" takes a new grip in the same way, and sets Forward and Sideways to 0.
- You move the load by dragging it, by its knob or by the sliders. The knob turns to face the pointer, so a drag from beside it turns the load even if it ends where it began. A scroll that starts on a slider sets that slider.
- The forecast is free. It's *Certain* if the worst case would arrive, and only that looks like an all-clear. It's *Sure to crash* if the worst case would be left behind, or if the string round the flags would hit something, even if that's one flag or the line between two. Otherwise it's *Risky*, which can still be a sure crash, since the forecast doesn't work out all that the touches imply.
- Each side of the worst case that would itself hit something is marked with a row of teeth. The forecast says how many there are, or that the house would be left behind, and what to try next.
- Load says whether the drawing clears, would hit something or is wholly outside the white space. It warns of possible pegs that the drawing leaves out, unless the forecast is Certain or a crash has shown the house.
- You can drive off under any forecast. The button says "Drive off anyway" if the drawing wouldn't arrive or the forecast is Sure to crash.

### Move

- The real house makes the trip. If no part of it is in the white space, it's *left behind*: the empty trailer pulls away and stops, and that counts as a crash. Any other house arrives if it hits nothing, and an exact graze is a hit.
- After a crash you can back up and reload, but can't measure or draw. The true footprint becomes your drawing, the crane grips its middle, and it stands for both the worst case and the flags.
- A delivery earns one star. A second is for proving and drawing every corner, and no other. A third is for measuring within par, and isn't for a lucky guess: it also needs either the second star or a forecast of Certain on setting off, whatever the drawing. A delivery that misses it just for that is told why. After a crash, only the first is on offer.
- A trip counts from when it sets off, so its stars are saved then, and one that's going to arrive is already delivered.

### Undo

- Draw and Load each have an Undo, which takes back that stage's changes one at a time, and remembers them while you visit another stage. It goes back to the start of the attempt or the opening of the page, and is then disabled. There's no redo.
- On Draw, a change is a pin put in or pulled out, or a press of a button that pins or pulls. On Load, it's a whole drag of the load, the knob or a slider, a key press on a slider, or "Center the load", and Undo restores the grip and all three sliders. If you undo in the middle of a drag, the rest of it is a new change.
- Undo doesn't bring back a pin that a barrier has since swept over. After a crash it restores only the sliders, and backing up can't be undone. It passes over any change that leaves it nothing to restore.
- Ctrl+Z or Cmd+Z does the same as the button, unless Help or the board is open.
- The button stays put however the forecast and the advice change, since each keeps the room that its longest words need.

### The job board

- Six houses are drawn by hand and are always on offer. Each delivery brings in the job after it, up to job 9223372036854775807. The board shows your best stars for each.
- Starting a job, or starting it again, is a fresh attempt, with its full allowance and all three stars on offer. Choosing the job in hand just closes the board.
- The board asks before it drops a job that has a touch or a pin and hasn't been delivered. A repeated Enter or a double press never accepts, and declining leaves the board open. The buttons after a delivery don't ask.

### Double presses and held keys

- A click or a tap is the second half of a double press if it comes within half a second and 24 pixels of the last. That half does nothing on Measure's yard, or on whatever the first half uncovered by changing the stage or closing Help or the board. If the page is zoomed by a pinch, a tap that uncovers something blocks the whole window for that half second, since the page shifts under the finger.
- Enter or Space that's held on a peg or on the yard is one press. A key that's held on a slider is one change.

### Saving and coming back

- The job in hand is saved whenever it's played, and no other job is kept. Reopening the page brings back its touches in order and their cost, its pins, grip, sliders and stage, and whether a crash has shown the house. A trip is shown at its end. The barrier's aim isn't kept.
- Coming back by Back or Forward shows what a reload would. A tab that just stays open keeps to its own job.
- With two tabs open, the whole job of the one that was last played in is kept. A push is play, even if it's refused, and so are a pin, a placement, centering the load, an undo, a change of stage and the start of a job. Opening a tab, aiming, and watching or skipping a trip aren't.
- A saved job starts afresh, and costs no stars, if it can't be read or if:
  - it's for another job than the one you're on;
  - a touch is repeated or can't be paid for;
  - a pin is repeated or isn't on a possible peg;
  - its grip is farther out than the pegs go, or the sliders couldn't have set its placement;
  - it's on Move with no drawing; or
  - its stage, pins or grip don't go with its crash.
- Your stars and the number of your job are saved apart from your work. If they can't be read, they're set aside and you're back on job 1. A stored delivery with no stars, or with more than three, is ignored.
- Older saves still open. Progress with no saved job opens at the beginning of its job. A job from before grips were kept has its load exactly where it was if it was on Load or Move, and otherwise has no grip yet. An old trip is judged by today's rules: a star that it gains is saved, and those already saved stay.
- If the browser refuses to save, the page says so and play goes on. A browser that's killed can lose its last minute of saves. The page then reopens on the last job that was saved, though Back and Forward keep unsaved play if the browser has kept the page and nothing has been saved since.

## What's proved, and what's only tested

### Proved

The proofs hold for every house and any touches, but they all leave three things to the tests:

- They don't say what the page draws, that a press makes the right move and no other, or that the browser saves and loads it.
- They don't say that a load is turned and placed correctly, or that a collision or a load outside the white space is found when there is one.
- They don't say that "Drive off" leaves the load and the pins as they were, that you can't go back to measuring from Move, or that backing up notes that the house was shown.

Within those limits, these are proved:

- **Footprints.** Neither a house nor a drawing has a dent, and a drawing's corners are all pins.
- **Touches.** A barrier's line meets a corner of the house, and has passed none. A touch is accepted and charged exactly by its rule, so you can spend all of your allowance and no more. Nothing in an attempt gives one back.
- **The possible pegs** are exactly those that no barrier has passed. They include every peg in or on the house, and none ever comes back.
- **Flags.** A flag is on a corner of every house that would have given the same touches. Three touches always prove a corner if they cross at a possible peg, and come from three directions within less than half a turn. "That's the whole house" means that the flags are exactly its corners, and that no other house fits the touches.
- **A warning** counts just the possible pegs outside the drawing. If there are none, the whole house is inside it.
- **The worst case** holds every house that fits the touches, and its corners are on possible pegs. That rests on a check that's made on every call.
- **The crane.** Once it has a grip, no push, pin or choice of stage moves the load.
- **The forecast** and its marks follow their rules exactly, and until a crash they depend only on the touches, the street and the load's position. After a crash, the forecast for the load that sets off is always right.
- **The trip.** The house that's measured is the job's house, and is the one that travels. Whether it arrives, and each star, follow their rules exactly.
- **A crash,** once it's noted, is never forgotten. The job stays on Load or Move, with the house's corners as its pins, the house as its worst case, and the house's middle as its grip.
- **Undo** exactly reverses a change that was just made, if that was only to the pins on Draw or only to the load on Load. Neither stage's Undo alters the other's work or uses up its changes, and neither alters the touches, the stage or the memory of a crash. It changes something exactly when it's on offer.
- **A saved job** is restored exactly as it was left. Whatever is stored is either refused or taken whole, with its touches made again on the job's own house, and all that's ever added is a missing grip. An edit that only removes a touch, or the memory of a crash, isn't noticed.
- **Stars.** Recording a trip never lowers any job's best. Whatever deliveries are stored, a best is from 0 to 3, and the jobs on offer follow their rule.

The compiler also checks three claims in site/src/app.stet, which cover every view and handler:

- Only opening or returning to the page, or starting a job, makes a fresh survey of the house. That nothing else starts a job, or puts back an older survey, is only tested.
- The house is read only to set its par, start its survey, lay out its street, restore a saved job, work out the trip and back up. The street and par hint at its shape, on purpose. That there's no trip without a press of "Drive off" is only tested.
- The barrier is pushed only by `game.touch_from`, in restoring a job and in working out par, so nothing else can feel the house for free. That `game.touch_from` charges the job's own survey is only tested.

### Checked on every call

Each house and drawing is checked for dents, and the worst case is checked to go round every possible peg. A placement is checked to be one that the sliders could set, and a grip to be among the pegs. No more than three stars are recorded for a trip.

### Only tested

- What the page draws and says is compared with a plain model after every push, on nine jobs. That includes the wrapper's shape, which is worked out in floating point.
- A barrier comes from within half a degree of the bearing you chose, and each bearing has a direction of its own. A string goes round all your pins, or all the flags.
- A corner that the touches force does get its flag, unless it's forced just because the other possible pegs are all in one line. "That's the whole house" is said as soon as each corner has a flag and no peg is left outside.
- Before a crash, the promises of Certain and Sure to crash, and that no push takes them back, are tested on nine streets. On four, the promises are also tried from a grip at any peg. Certain relies on the roadside sweeping all round the white space, so that a worst case can't be partly in it, hit nothing, and hold a house that's wholly outside. That the marks and the string round the flags go by the trip's collisions is only tested too.
- Collisions are compared with a plain model. They're looked for at every fifth of a square along the route, so a graze of about a fiftieth of a square can pass. A house hits nothing that a drawing round it would miss.
- The white space is only a guide to what a load will hit, so go by the forecast. On three streets its sides are within 0.15 of a square of the truth, and its tips can stop a square or so short.
- The first twelve houses, and random later ones, can get down their streets. On five jobs, par is shown to be enough for three stars.
- Where the crane first grips, "Center the load", what counts as one change, and undoing more than one are tested, the last against a plain model. Undo keeps its place at nine widths from 280 pixels.
- The board's question, double presses, held keys and gestures are tested on the page, with touch emulated. That a pinch does zoom was checked by hand.
- Saving is tested across reloads, between tabs, by Back and Forward, and with damaged and older saves.

## The code

Everything is in site/src/.

| Where | What it has |
|-|-|
| rules/ | The exact rules of measuring, the jobs and their stars, with the longer proofs in rules/proofs/ |
| geometry/, street/ | The floating-point shapes, the crane, the white space, the forecast and the trip |
| work.stet, saved_work.stet, history.stet | The moves of one attempt, its saved form, and what Undo can take back |
| gesture.stet, double_press.stet | Which presses spend a touch, and which are ignored |
| game.stet, barrier.stet, drive.stet | The state of the job, the barrier and the trip |
| app.stet, views/ | What's drawn |
| page_tests/ | The tests that open the page, with a file for each stage or feature. They share player.tests, screen.tests and shed.tests |

A module's own tests are beside it, under the same name.

The page uses Stet's look, icons, tabs, dialogs and shortcuts. It leaves out extra/zoomable, since each picture fits whole, dragging is needed for play, and a pinch zooms the whole page. The board's question is an AlertDialog, and not `dialog.confirm`, which two quick clicks can accept if the browser doesn't count them as a pair. Advice stays beside the picture, and isn't in widgets/toasts, because it describes the present state.
