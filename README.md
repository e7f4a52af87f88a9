# The House Under Wraps

A puzzle in a web page. A house is hidden in a huge soft wrapper, and you have to get it down a crooked street.

1. **Measure.** Click on any side of the yard, and a barrier slides in until it meets the house. Each touch presses the wrapper flat, and a flag springs up at each corner that your touches prove.
2. **Draw.** Pin out the footprint on the grid's pegs.
3. **Load.** Turn and shift the load on the trailer, until it fits the room that the street leaves. You can come here at any time. A forecast says whether the house will get through and marks the sides that need another touch, here and back on Measure.
4. **Move.** The wrapper comes off, and the real house makes the trip.

There's a star for delivering the house, one for proving and drawing every corner, and one for measuring within par. Six houses are drawn by hand, and more are invented after those. It works with a mouse, a finger or the keyboard.

It's written in Stet, whose pages are experimental. This one has been tried only in Chromium.

    stet run --watch    # serves the page, and needs Node 22.15 or later
    stet test           # runs the tests, some of them in Chromium
    stet prove          # proves the claims

## The rules

### What the owner has settled

- **The job in hand is kept.** Reopening the page brings back its touches in order and their cost, its pins, grip, placement and stage, and whether a crash has shown the house. No other job is kept. With two tabs open, it's the whole job of the one that was last played in.
- **Coming back by Back or Forward is reopening the page.** It shows the saved job as a reload would, even if a later visit or another tab saved it. A tab that just stays open keeps to its own job.
- **A saved job that can't be read, or that no play could have produced, starts afresh** and costs no stars. That includes a grip outside the yard. Progress from before jobs were kept opens at the beginning of its job. A job from before grips were kept opens with its load exactly where it was if it was on Load or Move, and otherwise has no grip yet.
- **The board asks before it drops a job** that has a touch or a pin and hasn't been delivered, whether for another job or for "Start this job again". A repeated Enter or a double click never accepts. Choosing the job in hand just closes the board, and the buttons after a delivery don't ask.
- **A job that's deliberately started again is a fresh attempt,** with its full allowance and all three stars on offer. Reopening the page never is.
- **"Measured within par" isn't for a lucky guess.** It needs a first-try delivery at par or better, and also either the star for every corner or a forecast of Certain on setting off, whatever the drawing. A delivery that misses it just for that is told why.
- **A trip counts from when it sets off.** Its stars are saved then, and reopening the page shows how it ended.
- **On Measure's yard, a tap or a click pushes, and so does dragging the barrier in.** A finger can drag it only from outside the lawn. A swipe from the lawn scrolls and a pinch zooms, and neither spends anything.
- **The second half of a double click or tap that changes the stage does nothing on the new stage.** The same goes for one that closes Help or the board.
- **The worst case is a string drawn tight round all the possible pegs,** or the true footprint once a crash has shown the house. The trailer shows it, with the flags and any drawing. "Pin round the wrapper" replaces the pins with its corners.
- **Load opens with no drawing,** even before the first touch. Driving off needs one.
- **The crane keeps its grip.** When Load first opens in an attempt, it grips the middle of the drawing, or of the worst case if there's no drawing. After that, pushing and pinning never move the load. "Center the load" takes a new grip in the same way, and sets Forward and Sideways to 0. Backing up after a crash grips the true footprint.
- **A house with no part in the white space isn't on the trailer, and is left behind.** That counts as a crash in every other rule here. Any other house arrives if it hits nothing. Stars that were saved for such a trip before this rule stay.
- **The forecast is free, and goes by the same rules as the trip.** It's "Certain" if the worst case, as loaded, would arrive. It's "Sure to crash" if the whole worst case is outside the white space, or if the string round the flags would hit something, even if that's one flag or the line between two. After a crash the true footprint stands for the flags. Otherwise it's "Risky". Only Certain looks like an all-clear, and driving off is allowed under all three.
- **Each side of the worst case that would itself hit something is marked,** and not by color alone. The forecast says how many there are, or else that the house would be left behind, and what to try next.
- **Once the crane has a grip, Measure shows the forecast, the marks and the trailer's white space.** Until then, it invites you to try the wrapper on the trailer.
- **Load says whether the drawing clears, would hit something, or is wholly outside the white space.** It also warns of possible pegs that the string leaves out, unless the forecast is Certain or a crash has shown the house.
- **Draw and Load each have an Undo,** which takes back that stage's latest change, and then the one before. On Draw, a change is a pin put in or pulled out, or a press of one of the three buttons that pin or pull. On Load, it's a whole drag of the load, the knob or a slider, a key press on a slider, or "Center the load", and Undo restores the grip and all three sliders. Something that changed nothing doesn't count. The result is saved, and there's no redo.
- **Enter or Space that's held on a peg is one press,** and one change for Undo. Held on Measure's yard, it pushes once.
- **Undo stays under the finger or the mouse,** however the forecast and the advice change. Each keeps the room that its longest words need.
- **Each stage remembers its changes while you visit another.** There's nothing to undo in a fresh attempt or just after the page is reopened, and the button is then disabled. Ctrl+Z or Cmd+Z does the same as the button, unless Help or the board is open.

These must always hold:

- Short of a damaged save or play in another tab, coming back to the page in any way never gives back a touch, grows the possible outline, or forgets that the house was shown.
- Zooming, or scrolling from the lawn, never spends a touch, and tapping a button twice on the same spot never sets a slider.
- Whatever is in the saved data, the possible outline contains the real house, a flag is only on a corner that the touches force, and no more than the allowance is spent.
- Each star is earned exactly by its rule.
- No house arrives from outside the white space. After "Certain" the house always arrives, and after "Sure to crash" it never does.
- Until a crash has shown the house, the forecast and the marks go only by the touches, the street and the load's position.
- While the load is left alone, no push, pin or reopening undoes a "Certain".
- A change that's undone straight away leaves the job exactly as it was before that change.
- Undo on Draw never moves the load, and Undo on Load never changes a pin.

### Proved

These hold for every house and any touches. The claims are in site/src/rules/, site/src/street/, site/src/work.stet and site/src/history.stet. They all leave three things to the tests:

- **The page.** The proofs are about the rules. They don't say what's drawn, that a press makes the right move and no other, or that the browser saves and loads it.
- **Collisions.** No proof says that the house is turned and placed correctly, that a collision is found when there is one, or that it's worked out correctly whether a load is in the white space.
- **Setting off and crashing.** No proof says that "Drive off" leaves the load and the pins as they were, that you can't go back to measuring from Move, or that backing up notes that the house was shown.

Measuring and drawing:

- **A footprint has no dents, and its corners are on whole grid points.** That goes for the house and for your drawing, whose corners are all pins of yours.
- **A touch is true.** The barrier's line meets a corner of the house, and has passed none. That it comes from the bearing you chose is only tested.
- **The possible outline always contains the house, and never grows.** That's proved of its pegs: they're exactly those that no barrier has passed, they include every peg in or on the house, and none ever comes back. The wrapper that's drawn round them is only tested.
- **A corner gets a flag only when the touches force it.** It's a corner of every house on the pegs that would have given the same touches.
- **Three well-chosen touches prove a corner.** They always do if they cross at a possible peg, and come from three directions within less than half a turn.
- **"That's the whole house" is true.** The flags are then exactly the house's corners, and no other house would have given the same touches.
- **A warning counts just the possible pegs outside your drawing.** If there are none, the whole house is inside your string.
- **You can't spend more than your job's allowance, and you can spend all of it.** A touch is accepted exactly when its direction is new and you can pay for it. It costs one at a notch and three elsewhere, and one that's refused costs nothing.
- **Nothing in an attempt gives back a touch.** Once it's noted that a crash has shown the house, that's never forgotten, and the job stays on Load or Move, with the house's corners as its pins.

Loading and moving:

- **Once the crane has a grip, no push, pin or choice of stage moves the load.** After a crash, the grip is the middle of the house. Where it first grips, and "Center the load", are only tested.
- **The worst case holds every house that would have given the same touches,** and its corners are on possible pegs. That rests on a check that's made on every call. After a crash it's the house itself.
- **A house arrives exactly when some of it is in the white space and it hits nothing.**
- **The forecast is Certain exactly when the worst case would arrive,** by the trip's own rule. Otherwise it's Sure to crash exactly when the worst case is wholly outside the white space, or the string round the flags hits something. A side is marked exactly when it hits something. That the string and the sides go by the trip's collisions too, and that the string goes round every flag, are only tested.
- **Until a crash, the forecast and its marks depend only on the touches, the street and the load's position.**
- **After a crash, the forecast for the load that sets off is right:** Certain if the house will arrive, and Sure to crash if it won't. Before a crash, those two promises are only tested, and so is that no push undoes a Certain.
- **The house that's measured is the job's house, and is the one that travels.**
- **Each star is earned exactly by its rule.** All need a house that arrives. The second also needs every corner proved and drawn, and no other drawn. The third needs par or better, with either the second star or a forecast of Certain. Those two are refused once a crash has shown the house. That par is enough to find the house is only tested.

Undo:

- **A change that's undone straight away leaves the job exactly as it was,** if it changed just the pins on Draw, or just the load on Load. That each button and drag changes nothing else, and counts as one change, is only tested. So is going further back.
- **Undo on Draw never moves the load, and Undo on Load never changes a pin.** Neither uses up the other's changes, or alters the touches, the stage or the memory of a crash. Undo changes something exactly when it's on offer.

Saving:

- **A saved job is restored exactly as it was left,** with the same touches, cost, pins, grip, placement and stage, and the same memory of a crash.
- **A saved job is either refused or taken whole, and the rules above hold from then on.** Its touches are made again on the job's own house. All that's ever added is a grip, for a job that was saved on Load or Move without one. An edit that only removes a touch, or the memory of a crash, isn't noticed. A job is refused if:
  - a touch is repeated or can't be paid for;
  - a pin is repeated or isn't on a possible peg;
  - its grip is beyond the pegs, or the sliders couldn't have set its placement;
  - it's on Move with no drawing; or
  - its stage, pins or grip don't go with its crash.
- **Recording a trip never lowers any job's best stars.** Whatever deliveries are stored, a job's best is from 0 to 3, and the jobs on offer are the six landmarks and the one after each delivery.

### Checked by the compiler

These three claims, in site/src/app.stet, cover every view and handler, including any that are added later.

- **Only opening or returning to the page, or starting a job, gives it a fresh survey.** That nothing else starts a job, or puts back an older copy of its survey, is only tested.
- **The house stays hidden until the trip.** It's read only to set its par, start its survey, lay out its street, restore a saved job, work out the trip, and back up after a crash. The street is built round the house and par comes from measuring it, so both hint at its shape, on purpose. That there's no trip without a press of "Drive off" is only tested.
- **The barrier is pushed only by `game.touch_from`, in restoring a saved job, and in working out par.** So no view or other handler can feel the house for free on a copy of the survey. That `game.touch_from` charges the job's own survey is only tested.

### Checked on every call

- The string round your pins is checked for dents before it becomes a drawing, and so is each house. That's how the first rule above is kept.
- The worst case is checked to go round every possible peg.
- No more than three stars are recorded for a trip.
- A placement is in whole degrees and tenths of a square, and within the sliders' limits, and a grip is among the pegs, so any that's saved can be restored.

### Only tested

- What the page draws and says. Nine jobs are played against a plain model, which checks the pegs, flags, chalk lines, the warnings on Draw and Load, the worst case, the forecast and its marks, and both promises after every push, and the house and wrapper as the trip begins.
- The wrapper's shape, which is worked out in floating point. In those games it has to hold the house and nothing past a barrier, and never to grow, even while a barrier slides. On random houses, the whole grid points under it have to be just the possible pegs.
- The string goes round all your pins, and each bearing gives a direction of its own, within half a degree of it.
- A corner that the touches force does get its flag, and "That's the whole house" is said once every corner has one and no peg is left outside. (A corner that's forced just because the other possible pegs are all in one line gets no flag.)
- The forecast's promises before a crash. On nine streets, with a dozen loads each and random pushes, Certain is only given to a house that arrives and Sure to crash to one that doesn't, and no push takes either back. On four streets, both promises and the rule for being left behind are also checked on loads that are gripped at any peg. Certain relies on the roadside sweeping all round the white space, so that a worst case can't be partly in it, hit nothing, and hold a house that's wholly outside.
- Collisions, which are compared with a plain model on random loads, lines and single points. They're looked for at every fifth of a grid square along the route, so a graze of about a fiftieth of a square can pass. A house hits nothing that a drawing round it would miss.
- The house can get down its street, which is tested for the first twelve jobs and for random later ones. Each street is built round a trip that works. On five jobs, a game at par is played through to three stars.
- The white space on the trailer is only a guide to what a load will hit. On three streets, its sides are tested to be within 0.15 of a square of the truth. Its tips can stop a square or so short. The forecast comes from the same check as the trip, so it's the one to go by.
- What taps, swipes, drags and pairs of fingers spend on the yard, with touch emulated. That a pinch does zoom was checked by hand.
- A double click or tap spends no touch if it uncovers the yard, and pushes just once if it's on the yard. After each button that changes the stage or closes a dialog, more presses on the same spot change nothing.
- Undo is compared with a plain model, on random pushes, pins, drags and crashes. What counts as one change by mouse, finger and key is tested on the page, as are Ctrl+Z and having nothing to undo in a fresh attempt or after a reload.
- Undo keeps its place, and the page its length, whatever Draw and Load say, at nine widths from 280 pixels.
- The repeats of a held Enter or Space change nothing, on the yard, a peg, a button, a switch, a slider or a stage's tab.
- When the board asks, and that a repeated Enter or a double click or tap doesn't accept.
- What's saved, across a reload at each stage, between two tabs, when it has been damaged or edited, and from before grips were kept. Back and Forward are compared with a reload, at ten places in a game.

## Where the brief was silent

- A touch gives the barrier's line, but not the point of contact.
- "Any direction" is any whole degree. At 32 notches the barrier lies along a row of pegs, and a touch costs one. Between them its line passes through a single peg and gives a corner away, so that costs three.
- Par is what a simple strategy needs to find the whole house without peeking. You may use four touches more than par.
- A press is the second half of a double one if it comes within half a second and 24 pixels of the last. A later one is taken to be on purpose. The yard always ignores a second half. If the page is zoomed by a pinch, a tap that changes the stage blocks the whole window for that half second, since the page shifts under the finger.
- A second finger anywhere on the page lets go of the barrier. A pen counts as a finger.
- Only possible pegs can be pinned, and a barrier knocks out any pin that it sweeps over.
- Undo doesn't bring back a pin that a barrier has since swept over, since only possible pegs can be pinned. It passes over a change that was only to such pins.
- After a crash, Load still remembers its changes, but Undo restores only the sliders, since the crane has to keep its grip on the true footprint. It passes over a change that was only to the grip. Backing up can't be undone.
- Undo goes back to the start of the attempt, or to when the page was opened. A key that's held down on a slider is one press, and a drag that leaves the load where it was is no change. The knob turns to face the pointer, so a drag that starts beside it turns the load, even if it ends where it began. If you undo in the middle of a drag, the rest of that drag is a new change.
- A finger that starts to scroll on a slider sets that slider.
- Risky can be a sure crash, since only the flags, and not the chalk lines, can make the forecast Sure to crash.
- A load that exactly grazes an obstacle hits it. If that were left to rounding, a worst case could get past something that stopped its house.
- The marks are rows of teeth. While there's a forecast that isn't Certain, "That's the whole house" isn't shown in green. The button says "Drive off anyway" if the drawing wouldn't arrive or the forecast is Sure to crash.
- A saved grip counts as damage if it's farther out than the pegs go, even if it's still on the lawn, since no play could have put it there.
- A trip that set off before there were forecasts is judged by today's rule when it's reopened, and a star that it gains is saved.
- You can drive off with a house that will be left behind, since refusing would give away where it is. The empty trailer pulls away and stops. A trip that was saved before that rule is judged by it when it's reopened.
- After a crash you can reload with the true footprint, for the delivery star alone.
- The browser remembers your best stars for each job. The barrier's aim isn't kept.
- A tab is played in by a push, a pin, a placement, centering the load, an undo, a change of stage or the start of a job. A push that's refused counts too. Opening it, aiming, and watching or skipping a trip don't count.
- A trip that's going to arrive counts as delivered from when it sets off, so the board doesn't ask during it. Declining the board's question leaves the board open.
- Saving is at the browser's mercy. If it refuses, the page says so and play goes on, and a browser that's killed outright can lose its last minute of saves. The page then reopens on the last job that was saved, though Back and Forward keep unsaved play if the browser has kept the page and nothing has been saved since.
- Your stars and which job you're on are saved apart from your work on it. If they can't be read they're set aside, and you're back on job 1. Work that was saved for any other job than the one you're on is ignored. A stored delivery with no stars, or with more than three, is ignored. Job 9223372036854775807 is the last.

## The code

In site/src/, rules/ has the exact rules, with the longer proofs in rules/proofs/. geometry/ and street/ have the floating-point shapes, the forecast and the trip. work.stet has the moves of one attempt at a job, and its saved form, and history.stet has what Undo can take back. None of those has any state. game.stet, barrier.stet, drive.stet and double_press.stet hold the state, and views/ draws it.

The page uses Stet's look, icons, tabs, dialogs and shortcuts. It leaves out extra/zoomable, since each picture fits whole, dragging is needed for play, and a pinch zooms the whole page. The board's question is an AlertDialog, and not `dialog.confirm`, which two quick clicks can accept if the browser doesn't count them as a pair. Advice stays beside the picture, and isn't in widgets/toasts, because it describes the present state.
