// What's said during a trip, and after it.
import icons { Icon }
import ../drive
import ../game
import ../rules/jobs { job_after }
import ../street/street { Crash }
import ../street/trip { Star, Trip }

pub view MovePanel(trip: Trip) {
  if not drive.is_over {
    <h2>"Off come the wraps"</h2>
    <p>"There’s the real house at last. The dashed line is your drawing. Mind the corners…"</p>
    <button on.click={drive.skip_to_end()}>"Skip to the end"</button>
  } else if trip.crash is some(crash) {
    <Failure crash={crash}/>
  } else {
    <Delivery stars={trip.stars}/>
  }
}

view Failure(crash: Crash) {
  match crash {
    :left_behind => {
      <h2>"Left behind!"</h2>
      <p class="advice bad" role="alert">
        "The house was wholly outside the white space, so it wasn’t on the trailer."
        if game.expected_crash is not some(:left_behind) { " It wasn’t where you drew it." }
      </p>
    }
    :hit(snag) => {
      <h2>"Crunch!"</h2>
      <p class="advice bad" role="alert">
        "The house hit {snag.obstacle.kind.noun}. "
        if game.expected_crash is none {
          "Your drawing would have got through, but the real house sticks out of it."
        } else {
          "Set that way on the trailer, your drawing didn’t fit either."
        }
      </p>
    }
  }
  <p>
    "You can reload it with its true footprint. Now that you’ve seen it, that’s worth one star."
  </p>
  <button class="primary" on.click={game.back_up()}>"Back up and reload"</button>
}

view Delivery(stars: List<Star>) {
  <h2>"Home and dry"</h2>
  <p role="alert">
    "{game.job.name} has arrived. You used {game.survey.spent.with_noun("touch", "touches")}, and par is {game.job.par}."
  </p>
  <ul>
    for star in Star.all {
      <li class.earned={stars.has(star)}>
        <Icon class="star" name={icons.star}/>
        if not stars.has(star) { <span class="sr-only">"Missed: "</span> }
        {star.goal}
      </li>
    }
  </ul>
  if game.has_seen_house {
    <p class="muted">"After a crash, only the delivery counts."</p>
  } else if game.survey.spent <= game.job.par and not stars.has(:thrifty) {
    <p class="muted">
      "You kept within par, but the move took some luck: that star also needs every corner proved and drawn, or a forecast of Certain as you set off."
    </p>
  }
  if job_after(game.job.number) is some(next) {
    <button class="primary" on.click={game.start(next)}>"Take the next job"</button>
  }
  <button on.click={game.start(game.job.number)}>"Do this one again"</button>
}
