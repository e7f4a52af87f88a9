# Reviews

## 2027-01-09, of eb2704a

### Bugs, worst first

Both were seen in Chromium, and neither loses stars or saved work.

**1. A house that isn't on the trailer at all is delivered, and can earn three stars.**

- Input: on a fresh job 14, go to Draw and pin (1,-6), (2,-6) and (4,-5). On Load, set Turn to -10 and Sideways to 2, and drive off.
- Right answer: no delivery, or no such load in the first place. SPEC.md has the house set on the trailer and moved down the street, and Load calls the white space "all the room" that there is.
- What it did: the empty trailer drove down the road, while the house floated over the meadow behind the trees and cottages, more than six squares from the trailer's middle. Then came "Home and dry", and a star was saved, with no touch spent.
- For three stars: before driving off, push from 0, 45, 72, 117, 162, 207, 225 and 252, and press "Pin the flags". Load says "Certain" and "Your drawing clears the whole street", of a load that's wholly outside the white space.
- A search with a separate model found such a load for 23 of the first 100 jobs, from job 11 on, and for none of the six landmarks.

**2. On a phone, a double tap on "Load the trailer" moves the load, and can turn Certain into Risky.**

- Input: use a touch screen of 390 by 844. On a fresh job 1, push from 0, 90, 180 and 270, press "Pin round the wrapper", and on Load set Turn to -90, which is Certain. Go back to Draw, scroll to the bottom, and tap "Load the trailer" twice, 120 ms apart, three quarters of the way along it.
- Right answer: Load opens with the load where it was, and Certain. README.md says that no choice of stage moves the load, and the player never aimed at a slider.
- What it did: Load opened with Sideways at 1.5, and Risky. At 390 by 800 and 820 by 1180, it was Forward that moved. Six other sizes were unharmed. One Undo puts it back, if the player notices.

### For the owner to decide

- **The board drops a drawing that Undo could bring back, without asking.** With no touches, pin some pegs, press "Pull all pins", and choose another job. That follows README.md's rule, which is older than Undo.
- **One move in a forgotten tab replaces the job in hand.** With job 1 open in one tab, start job 3 in another and push. Change stage in the first, and reload the second: job 3's touches are gone, with no question. README.md settles this.
- **Undo doesn't always restore all that the ticket says.** It leaves out pins that a barrier has since swept, and after a crash it keeps the new grip. Both are in README.md, but the page doesn't say why the result differs.
- **The knob jumps to the pointer, even from a press that misses it.** With bug 2's load, pressing about a square from the knob's middle and moving one pixel took Turn from -90 to -72, and Certain to Risky. A drag that starts off the knob's middle and ends where it began also turns the load, though README.md calls that no change. Undo mends both.
- **A finger that scrolls from a slider's track sets that slider.** Undo mends that too.

### What was tried

- About 9,600 random steps in Chromium, by mouse, finger and key, over 140 games on jobs from 1 to 300, with reloads and crashes. A separate model checked Undo and when it's on offer, the sliders, the counts of pegs, flags, pins and marks, the forecast, and how each trip ended. Nothing differed.
- In other runs, a tap on Undo straight after a fast flick was lost. Chromium does the same on a plain HTML page, so it isn't counted.
- With that model: each of the first 300 houses clears its street by at least 0.35 of a square, and on the first 100 streets the white space's edge overstates the room by at most 0.03. The arrow keys reach every peg, on 9,000 random surveys.
- Ctrl+Z with a capital or Cyrillic letter, turns of -0 and 180, two mouse buttons at once, double presses on four buttons that change the stage, screens from 320 pixels wide, a save that's cut short, storage that fails and then recovers, and a job number of 15 digits. Nothing else went wrong.

### What's called proved

No proved rule was seen to fail in the rules' own code. But in a scratch copy, all 115 claims were still proved with these five slips in place at once. README.md now says that each is left to the tests.

- "Drive off" resets the sliders, so the load that travels isn't the one that was forecast.
- Measure and Draw stay open on Move, with the house in view.
- Backing up doesn't note that the house was shown.
- "Center the load" also pulls the pins, which Undo doesn't restore.
- A single flag or a line never hits anything, so no side is ever marked.
