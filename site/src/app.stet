import icons { Icon }
import widgets/shortcuts
import widgets/tabs
import ./barrier
import ./double_press
import ./drive
import ./game
import ./rules/assignment { Assignment }
import ./rules/foreman { par_for }
import ./rules/jobs { Job }
import ./rules/survey { Survey }
import ./street/planner { street_for }
import ./views/draw { DrawPanel, DrawScene }
import ./views/help { Help }
import ./views/job_board { JobBoard }
import ./views/load { LoadScene }
import ./views/load_panel { LoadPanel }
import ./views/measure { MeasureScene }
import ./views/measure_panel { MeasurePanel }
import ./views/move { MoveScene }
import ./views/move_panel { MovePanel }
import ./views/shield { Shield }
import ./work { Stage }

// Only opening the page or starting a job makes a survey, so nothing else can let the wrapper out.
claim never uses Assignment.new except [game.resume, game.start]

// The house stays hidden until the trip. Before that, it's only read to start a survey of it, to
// lay out its street, and to check a saved job which says that a crash has shown it.
claim never uses Job.hidden_house except [
  Assignment.new,
  street_for,
  game.resume,
  game.find_trip,
  game.back_up,
]

// A survey can be copied, and a touch on the copy would feel the house for free. So apart from the
// foreman's, every touch is made on the job's own survey, or made again as the page opens.
claim never uses Survey.touch_from except [game.touch_from, game.resume, par_for]

const undo_command = shortcuts.Command { id: "undo", label: "Undo", keys: "mod+z" }

// On a phone, the button for the next stage is well below the picture.
task show_each_stage {
  restart on game.stage

  Window.scroll_to("top")
}

view Page() {
  var shows_jobs = false
  var shows_help = false
  var listener = shortcuts.Listener()

  // This is the stage's key, so that its views start afresh on each return. They would otherwise
  // keep a drag that was cut off, or Draw's current peg after a later visit has swept it away.
  var visit = 0

  // Back and Forward can wake this page with its old vars, after later visits have played on.
  task reopen_on_return {
    loop {
      await Window.wait_for(["pageshow"])
      game.reopen()
      barrier.forget_aim()
      if game.trip is not none { drive.skip_to_end() }
      @shows_jobs = false
      @shows_help = false
      @visit += 1
    }
  }

  fn hear_key(event: KeyEvent) {
    if @shows_jobs or @shows_help or not game.can_undo { return }
    if @listener.press(event, [undo_command]) is not none { game.undo() }
  }

  <div
    class="app light"
    id="top"
    on.pointerup={double_press.note_release(event)}
    on.keydown={hear_key(event)}
  >
    <header>
      <hgroup>
        <h1>"The House Under Wraps"</h1>
        <p>"Job {game.job.number}: {game.job.name}, down {game.job.street}"</p>
      </hgroup>
      <button class="ghost" aria-label="Jobs" on.click={@shows_jobs = true}>
        <Icon name={icons.house}/><span class="word">"Jobs"</span>
      </button>
      <button class="ghost" aria-label="Help" on.click={@shows_help = true}>
        <Icon name={icons.lightbulb}/><span class="word">"Help"</span>
      </button>
      <StageTabs/>
    </header>
    <main><tabs.Panel id="stages" class="stage"><CurrentStage key={@visit}/></tabs.Panel></main>
    <Shield key={(game.stage, @shows_help, @shows_jobs)}/>
    if @shows_help { <Help on.close={@shows_help = false}/> }
    if @shows_jobs { <JobBoard on.close={@shows_jobs = false}/> }
  </div>
}

view StageTabs() {
  <tabs.Tabs
    id="stages"
    aria-label="Stages"
    items={Stage.all}
    selected={game.stage}
    disabled={Stage.all.filter(stage => not game.can_go_to(stage)).map(stage => Int(stage))}
    on.select={game.go_to(value)}
  >
    view label(stage) { {stage.label} }
  </tabs.Tabs>
}

view CurrentStage() {
  <div class="scene">
    match game.stage {
      :measure => <MeasureScene/>
      :draw => <DrawScene/>
      :load => <LoadScene/>
      :move => if game.trip is some(trip) { <MoveScene trip={trip}/> }
    }
  </div>
  <section class="panel" tabindex="-1">
    match game.stage {
      :measure => <MeasurePanel/>
      :draw => <DrawPanel/>
      :load => <LoadPanel/>
      :move => if game.trip is some(trip) { <MovePanel trip={trip}/> }
    }
  </section>
}
