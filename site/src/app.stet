import ./game
import ./views/measure { MeasureScene }
import ./views/measure_panel { MeasurePanel }

view Page() {
  <div class="app light">
    <header>
      <hgroup>
        <h1>"The House Under Wraps"</h1>
        <p>"Job {game.job.number}: {game.job.name}, down {game.job.street}"</p>
      </hgroup>
    </header>
    <main class="stage">
      <div class="scene"><MeasureScene/></div>
      <section class="panel"><MeasurePanel/></section>
    </main>
  </div>
}
