// The list of jobs, with the best that's been done on each.
import icons { Icon }
import widgets/dialog
import ../game
import ../rules/jobs { name_of }
import ../street/trip { Star }

pub view JobBoard(on.close) {
  <dialog.Dialog aria-label="Job board" on.close={on.close()}>
    <h2>"Houses to move"</h2>
    <p class="muted">"Choosing a job starts it from the beginning. Your best stars are kept."</p>
    <div class="jobs">
      for number in game.progress.jobs_on_offer() {
        <button
          class="plain job"
          aria-current={number == game.job.number}
          on.click={
            game.start(number)
            on.close()
          }
        >
          <span>"{number}. {name_of(number)}"</span>
          <Stars count={game.progress.best(number)}/>
        </button>
      }
    </div>
    <footer><button on.click={on.close()}>"Close"</button></footer>
  </dialog.Dialog>
}

view Stars(count: Int) {
  <span class="stars" role="img" aria-label={count.with_noun("star", "stars")}>
    for place in 0..Star.all.size {
      <Icon class={if place < count { "lit" } else { "unlit" }} name={icons.star}/>
    }
  </span>
}
