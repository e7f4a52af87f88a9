# Reviews

Each review describes the commit that it names. The bugs in the first two have since been fixed, as has the swipe that spent a touch and the held key on a peg. The owner has settled that the rest may stay.

## 2027-01-09, of eb2704a

### Bugs, worst first

Both were seen in Chromium, and neither loses stars or saved work.

**1. A house that isn't on the trailer at all is delivered, and can earn three stars.**

- Input: on a fresh job 14, go to Draw and pin (1,-6), (2,-6) and (4,-5). On Load, set Turn to -10 and Sideways to 2, and drive off.
- Right answer: no delivery, or no such load in the first place. SPEC.md has the house set on the trailer and moved down the street, and Load calls the white space "all the room" that there is.
- What it did: the empty trailer drove down the road, while the house floated over the meadow behind the trees and cottages, more than six squares from the trailer's middle. Then came "Home and dry", and a star was saved, with no touch spent.
- For three stars: before driving off, push from 0, 45, 72, 117, 162, 207, 225 and 252, and press "Pin the flags". Load says "Certain" and "Your drawing clears the whole street", of a load that's wholly outside the white space.
- A search with a separate model found such a load for 23 of the first 100 jobs, from job 11 on, and for none of the six landmarks.

**2. On a phone, a double tap on "Load the trailer" moves the load, and can turn Certain into Risky.**

- Input: use a touch screen of 390 by 844. On a fresh job 1, push from 0, 90, 180 and 270, press "Pin round the wrapper", and on Load set Turn to -90, which is Certain. Go back to Draw, scroll to the bottom, and tap "Load the trailer" twice, 120 ms apart, three quarters of the way along it.
- Right answer: Load opens with the load where it was, and Certain. README.md says that no choice of stage moves the load, and the player never aimed at a slider.
- What it did: Load opened with Sideways at 1.5, and Risky. At 390 by 800 and 820 by 1180, it was Forward that moved. Six other sizes were unharmed. One Undo puts it back, if the player notices.

### For the owner to decide

- **The board drops a drawing that Undo could bring back, without asking.** With no touches, pin some pegs, press "Pull all pins", and choose another job. That follows README.md's rule, which is older than Undo.
- **One move in a forgotten tab replaces the job in hand.** With job 1 open in one tab, start job 3 in another and push. Change stage in the first, and reload the second: job 3's touches are gone, with no question. README.md settles this.
- **Undo doesn't always restore all that the ticket says.** It leaves out pins that a barrier has since swept, and after a crash it keeps the new grip. Both are in README.md, but the page doesn't say why the result differs.
- **The knob jumps to the pointer, even from a press that misses it.** With bug 2's load, pressing about a square from the knob's middle and moving one pixel took Turn from -90 to -72, and Certain to Risky. A drag that starts off the knob's middle and ends where it began also turns the load, though README.md calls that no change. Undo mends both.
- **A finger that scrolls from a slider's track sets that slider.** Undo mends that too.

### What was tried

- About 9,600 random steps in Chromium, by mouse, finger and key, over 140 games on jobs from 1 to 300, with reloads and crashes. A separate model checked Undo and when it's on offer, the sliders, the counts of pegs, flags, pins and marks, the forecast, and how each trip ended. Nothing differed.
- In other runs, a tap on Undo straight after a fast flick was lost. Chromium does the same on a plain HTML page, so it isn't counted.
- With that model: each of the first 300 houses clears its street by at least 0.35 of a square, and on the first 100 streets the white space's edge overstates the room by at most 0.03. The arrow keys reach every peg, on 9,000 random surveys.
- Ctrl+Z with a capital or Cyrillic letter, turns of -0 and 180, two mouse buttons at once, double presses on four buttons that change the stage, screens from 320 pixels wide, a save that's cut short, storage that fails and then recovers, and a job number of 15 digits. Nothing else went wrong.

### What's called proved

No proved rule was seen to fail in the rules' own code. But in a scratch copy, all 115 claims were still proved with these five slips in place at once. README.md now says that each is left to the tests.

- "Drive off" resets the sliders, so the load that travels isn't the one that was forecast.
- Measure and Draw stay open on Move, with the house in view.
- Backing up doesn't note that the house was shown.
- "Center the load" also pulls the pins, which Undo doesn't restore.
- A single flag or a line never hits anything, so no side is ever marked.

## 2027-01-09, a second review, of 56eedca

The code is the same as in the review above, so its two bugs are still open. This one looked elsewhere.

### Bugs, worst first

All three were seen in Chromium, with touch emulated for the last two.

**1. The browser's Back button gives back touches and forgets a crash, with only one tab open.**

- Input: on a fresh job 1, push from 0. In the same tab, go to another site, and then open the game again by its address. Push from 90, 180 and 270. Press Back twice, which returns to the game.
- Right answer: 4 touches spent. README.md says that this must always hold: "Short of a damaged save or play in another tab, reopening the page never gives back a touch, grows the possible outline, or forgets that the house was shown."
- What it did: it showed 1 touch spent. A push from 45 then replaced the saved job, with no question, and a reload showed 2 touches. The other three were gone for good.
- With a crash: do TICKET.md's box and go to Load. Leave and open the game again as above, drive off, crash, and back up. Press Back twice, set Turn to -90, and drive off. Two stars were saved, one of them for par, where only the delivery should count.
- With a later job: if the second visit delivers job 1 and pushes on job 2, Back shows job 1, and a change of stage there drops job 2's touches. The stars were kept.
- A reload is right, and so is Back if the game was opened only once in that tab.

**2. On a phone, Undo slides out from under the finger, and the next tap sets a slider.**

- Input: use a touch screen of 390 by 844, and follow TICKET.md's case 4 as far as "Center the load". Scroll to the bottom, and tap the middle of Undo. A second later, tap the same spot again.
- Right answer: the second tap goes further back, to Sideways 0, and it's still Certain. TICKET.md says "Pressing it again goes further back".
- What it did: the first tap was right, but the controls moved 46 pixels down the screen. The second set Sideways to 1.9, and Certain became Risky. The third undid that and the fourth did it again, so tapping on that spot never gets further back.
- It was the same at 390 by 664 and 412 by 790, and at 360 by 640 it was Forward that jumped, to 2. With a mouse at 1366 by 650, a like case moved the button 56 pixels, and the click just missed. Undo mends it, if the player notices and aims again.

**3. On a phone, a pinch on Measure's yard spends a touch.**

- Input: use a touch screen of 390 by 664. On a fresh job 1, put two fingers either side of the yard's middle, 60 pixels apart, spread them to 200, and lift them.
- Right answer: no touch spent, whether or not it zooms. The page says to "click or tap on any side", a touch can't be undone, and the same pinch on Draw's yard just zooms.
- What it did: it didn't zoom, and pushed from 270. With the page already zoomed in, so that the yard filled nearly all the screen, a pinch to zoom out and a swipe to pan each spent a touch, and neither moved the view.

### For the owner to decide

- **A swipe to scroll Measure spends a touch too,** or three between the notches, if it starts and ends on the yard. At 390 by 664 the yard is over half the screen, and the count of touches is below the fold. On job 1, one such swipe after finding the house at par lost the star for par. It isn't counted above, since dragging the barrier in is deliberate, but this swipe began on the wrapper, well inside the barrier's track.
- **Help says that Risky "could go either way", but it can be a sure crash.** The box at Turn 0 is Risky, though each of the five pegs on its north line would hit something, and one of them has to be a corner. That follows README.md's rule, which goes only by the flags.
- **A push that's refused counts as play.** In a forgotten tab, a click on a bearing that's already used changes nothing on the screen, but replaces the job that another tab saved.
- **Holding Enter or Space on a peg puts its pin in and out at each repeat,** though a held key on a slider is one press.

### What else was tried

- With the rules in a scratch program, each of the first 2,000 jobs earned three stars at par. The first 40 did so in Chromium too, and kept them after a reload. On those 2,000 streets, every obstacle is on the map, none reaches more than 0.03 of a square onto the road, the white space holds the well-loaded house, and samples of its edge overstate the room by at most 0.05.
- Fourteen jobs saved by the real build from before grips, on Load, on Move and after backing up, reopened with the same load and ending. The build from before jobs were kept reopens at the start of its job, as README.md says.
- Quitting and restarting the browser, storage that's blocked outright, dark mode and forced colors, closing a dialog by a double press over the yard, the stage tabs by key, Enter repeated from "Drive off" to the next job, and Ctrl+Z from the page's margin, a slider or a board that has just closed. None of those went wrong.
