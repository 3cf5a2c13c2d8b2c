// The page: it moves the world on, and draws it on each frame.
import browser
import gpu
import graphics
import widgets/tooltips { Tooltips }
import ./bees/colony { Colony }
import ./bees/forager { Forager }
import ./bees/nurse { Nurse }
import ./bees/queen { Queen }
import ./hand { Hand }
import ./meadow { Meadow }
import ./page/almanac { Almanac, GiveBackButton, Obituary }
import ./page/frame
import ./page/keys
import ./page/panels { Panels, ZoomButtons }
import ./page/pointer
import ./page/prompt { Prompt }
import ./page/readings
import ./page/session
import ./page/toolbar { Experiments, Toolbar }
import ./rules/hive { Hive }
import ./world { World }

// Each kind of change to the hive is made only by the code whose claims say when it may be, so no
// handler or task can go around those.
claim never uses Hive.take_nearest except [Nurse.step, Forager.step]
claim never uses Hive.eat except [Nurse.step, Forager.step]
claim never uses Hive.feed except [Nurse.step]
claim never uses Hive.gather except [Forager.step]
claim never uses Hive.unload except [Forager.step]
claim never uses Hive.lay except [Queen.step]
claim never uses Hive.grow except [Colony.step]
claim never uses Hive.turn except [Colony.turn]
claim never uses Hive.harvest except [World.harvest]
claim never uses Hive.give_jar_back except [World.give_jar_back]
claim never uses Hive.swap except [World.upset]
claim never uses Hive.new except [World.new, World.upset]
claim never uses Queen.step except [Colony.step]
claim never uses Nurse.step except [Colony.step]
claim never uses Forager.step except [Colony.step]
claim never uses Colony.step except [World.tick]
claim never uses Colony.turn except [World.move_cut]
claim never uses World.harvest except [Hand.move, Hand.finish_stroke]

// Only its button gives a jar back.
claim never uses World.give_jar_back except [session.give_jar_back]
claim never uses session.give_jar_back except [GiveBackButton]

// Only the switch and New comb set the calendar.
claim never uses Colony.set_seasons except [World.set_seasons, World.upset]
claim never uses World.set_seasons except [session.set_seasons]

// The comb is only thrown away, or jumbled, by the buttons for that.
claim never uses World.new except [session.shown]
claim never uses World.upset except [session.upset]
claim never uses session.upset except [Experiments]

// Plants are only sown or killed by the viewer's brush, or by those buttons.
claim never uses Meadow.paint except [World.brush]
claim never uses Meadow.wild except [World.new, World.upset]
claim never uses Meadow.bare except [World.new, World.upset]
claim never uses World.brush except [Hand.move, Hand.finish_stroke]

var screen: HTMLCanvasElement? = none
var has_gpu: Bool? = none

// A browser may take its GPU away, as after a long sleep, and then have none for a while.
task find_gpu {
  loop {
    @has_gpu = await gpu.start()
    if @has_gpu == true {
      await gpu.lost()
      @has_gpu = none
    }

    await sleep(2s)
  }
}

task play {
  run while @has_gpu == true and @screen is some(canvas)

  var last_frame = await Window.next_frame()
  loop {
    now = await Window.next_frame()
    graphics.resize_to_display(canvas)

    // A hidden tab gets no frames, so the gap is limited.
    frame.show(canvas, min(now - last_frame, 100.0) / 1000.0)
    last_frame = now
  }
}

view Page() {
  <main class="dark">
    <canvas
      role="img"
      aria-label="A huge honeycomb hangs from a bough over a meadow."
      on.mount={@screen = element}
      on.pointerdown={pointer.press(event)}
      on.pointermove={pointer.move(event)}
      on.pointerup={pointer.finish_stroke(event)}
      on.pointercancel={pointer.forget(event)}
      on.pointerleave={pointer.forget(event)}
      on.wheel.prevent={pointer.turn_wheel(event)}
      tabindex="0"
      on.keydown={keys.press(event)}
      on.keyup={keys.finish_stroke(event)}
      on.blur={keys.drop_stroke()}
    ></canvas>
    if @has_gpu == false {
      <p class="panel no-gpu">"This page needs WebGPU."</p>
    } else {
      if readings.notes is some(notes) { <Panels notes={notes}/> }
      <ZoomButtons/>
      <div class="controls">
        if readings.notes is some(notes) and notes.has_starved { <Obituary notes={notes}/> }
        <Prompt/>
        if readings.notes is some(notes) { <Almanac notes={notes}/> }
        <Toolbar/>
      </div>
    }
    <Tooltips/>
  </main>
}
