// Explains how touches prove a corner, with a picture for each of three.
import widgets/dialog
import ../geometry/wrapper { cut_of, pressed_wrapper }
import ../rules/evidence { possible_pegs, proved_corners }
import ../rules/touch { Direction, Touch }
import ./svg
import ./yard { ChalkLines, Flags, Pegs }

const lesson: List<Touch> = [
  Touch { direction: Direction { x: 0, y: -1 }, reach: 0 },
  Touch { direction: Direction { x: 1, y: 0 }, reach: 0 },
  Touch { direction: Direction { x: 1, y: -1 }, reach: 0 },
]

pub view Help(on.close) {
  <dialog.Dialog aria-label="How to prove a corner" on.close={on.close()}>
    <h2>"How to prove a corner"</h2>
    <p>
      "The barrier always stops against a corner, and every corner stands on a peg. You learn the line where it stopped, but not which peg."
    </p>
    <div class="lesson">
      <Picture touches={lesson[..1]} caption="One of these ringed pegs is a corner."/>
      <Picture touches={lesson[..2]} caption="The house may not reach the crossing."/>
      <Picture touches={lesson} caption="A third line has just one peg. Proved!"/>
    </div>
    <p>
      "Slanting lines pass through fewer pegs, so they often need less trimming. The dashed line shows the farthest that the barrier could get before it meets a flag."
    </p>
    <h3>"The forecast"</h3>
    <p>
      "Open Load at any time to try the wrapper on the trailer. The worst case is a string round every peg that’s left, and red teeth mark each side of it that would hit something. The crane keeps its grip while you push and pin, and the forecast is free."
    </p>
    <p>
      "A house that’s wholly outside the white space isn’t on the trailer. It’s left behind, which counts as a crash."
    </p>
    <ul>
      <li>
        <strong>"Certain:"</strong>" the worst case clears the whole street, so the house will."
      </li>
      <li>
        <strong>"Sure to crash:"</strong>
        " even a string round your flags would hit something, or the worst case is wholly outside the white space."
      </li>
      <li>
        <strong>"Risky:"</strong>" it could go either way, until you push again or move the load."
      </li>
    </ul>
    <h3>"Stars"</h3>
    <p>
      "You earn a star for delivering the house, one for proving and drawing every corner, and one for using no more touches than par."
    </p>
    <p>
      "A lucky guess doesn’t earn the star for par. You also have to prove and draw every corner, or set off with a forecast of Certain, whatever you’ve drawn."
    </p>
    <p class="muted">
      "With the yard in focus, the arrow keys aim or move between pegs, and Enter pushes or pins. On Draw and Load, Ctrl+Z or Cmd+Z undoes your latest change."
    </p>
    <footer><button class="primary" on.click={on.close()}>"Got it"</button></footer>
  </dialog.Dialog>
}

view Picture(touches: [Touch], caption: Str) {
  <figure>
    <svg viewBox="-2.6 -1.6 4.2 4.2" aria-hidden="true">
      <polygon points={svg.points(pressed_wrapper(touches.map(cut_of)))}/>
      <ChalkLines cuts={touches.map(cut_of)}/>
      <Pegs pegs={possible_pegs(touches)} touches={touches}/>
      <Flags corners={proved_corners(touches)}/>
    </svg>
    <figcaption>{caption}</figcaption>
  </figure>
}
