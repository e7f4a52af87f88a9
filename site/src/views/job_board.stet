// The list of jobs, with the best that's been done on each.
import icons { Icon }
import widgets/dialog
import ../game
import ../rules/jobs { JobNumber, name_of }
import ../street/trip { Star }
import ./single_click_button { SingleClickButton }

pub view JobBoard(on.close) {
  // The job that will start if the player agrees to drop the one in hand.
  var proposed: JobNumber? = none

  fn start(number: JobNumber) {
    game.start(number)
    on.close()
  }

  fn ask_to_start(number: JobNumber) {
    if game.has_work_to_lose { @proposed = number } else { start(number) }
  }

  <dialog.Dialog aria-label="Job board" on.close={on.close()}>
    <h2>"Houses to move"</h2>
    <p class="muted">
      "Choosing another job starts it from the beginning. Your best stars are kept."
    </p>
    <div class="jobs">
      for number in game.progress.jobs_on_offer() {
        <button
          class="plain job"
          aria-current={number == game.job.number}
          on.click={if number == game.job.number { on.close() } else { ask_to_start(number) }}
        >
          <span>"{number}. {name_of(number)}"</span>
          <Stars count={game.progress.best(number)}/>
        </button>
      }
    </div>
    <footer>
      <button on.click={ask_to_start(game.job.number)}>"Start this job again"</button>
      <button on.click={on.close()}>"Close"</button>
    </footer>
  </dialog.Dialog>
  if @proposed is some(number) {
    <Question number={number} on.accept={start(number)} on.decline={@proposed = none}/>
  }
}

// Whatever press brought this up mustn't accept it by being repeated. So the focus starts on
// declining, and a click only accepts if it's a single one.
view Question(number: JobNumber, on.accept, on.decline) {
  live title = if number == game.job.number {
    "Start this job again?"
  } else {
    "Start {name_of(number)}?"
  }

  <dialog.AlertDialog aria-label={@title} on.close={on.decline()}>
    <h2>{@title}</h2>
    <p>"You’ll lose your touches and pins on {game.job.name}."</p>
    <footer>
      <button autofocus on.click={on.decline()}>"Keep my work"</button>
      <SingleClickButton class="danger" on.press={on.accept()}>"Start afresh"</SingleClickButton>
    </footer>
  </dialog.AlertDialog>
}

view Stars(count: Int) {
  <span class="stars" role="img" aria-label={count.with_noun("star", "stars")}>
    for place in 0..Star.all.size {
      <Icon class={if place < count { "lit" } else { "unlit" }} name={icons.star}/>
    }
  </span>
}
