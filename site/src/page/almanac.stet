// What's on screen in any window, without opening the notebook.
import ../report { Report }
import ../rules/hive { jar_portions }
import ../rules/season { Date }
import ./notices
import ./readings
import ./session

pub view Almanac(notes: Report) {
  <div class="panel almanac">
    <Calendar date={notes.date}/>
    <Jars full={notes.full_jars} in_next={notes.in_next_jar}/>
    <GiveBackButton/>
  </div>
}

pub view Obituary(notes: Report) {
  <p class="panel obituary" role="alert">
    <b>"The bees starved on day {notes.day}. You took {notes.full_jars.with_noun("jar")}."</b>
    "Press New comb to start again."
  </p>
}

view Calendar(date: Date?) {
  <label class="calendar">
    <input
      type="checkbox"
      role="switch"
      aria-label="Seasons"
      aria-describedby="date"
      checked={date is not none}
      on.change={
        session.set_seasons(checked)
        readings.write_notes()
      }
    />
    <span>
      <small>"Seasons"</small>
      <b id="date">
        if date is some(today) { "{today.season.label}, day {today.day}" } else { "Off" }
      </b>
    </span>
  </label>
}

// The picture is of the jar that's being filled.
view Jars(full: Int, in_next: Int) {
  <div class="jars">
    <div class="jar" aria-hidden="true">
      <div class="level" style.height="{F64(in_next) * 100.0 / F64(jar_portions)}%"></div>
    </div>
    <p>
      <b>{full.with_noun("full jar")}</b><small>"{in_next} of {jar_portions} in the next"</small>
    </p>
  </div>
}

// It's only marked as disabled, so that it keeps the focus, and hears the press end, when the last
// jar has gone.
pub view GiveBackButton() {
  var is_held = false
  var lifted_at: F64? = none

  fn give_one() {
    if not session.can_offer_a_jar { return }
    if session.give_jar_back() { notices.dismiss(:no_room) } else { notices.linger(:no_room) }
    readings.write_notes()
  }

  fn press() {
    @is_held = session.can_offer_a_jar
    give_one()
  }

  // The first wait is longer, so that a slow tap gives just one.
  task repeat {
    run while @is_held

    await sleep(350ms)
    loop {
      give_one()
      await sleep(200ms)
    }
  }

  // A press that ends in another window is never reported.
  task let_go_on_leaving {
    loop {
      await Window.wait_for(["blur"])
      @is_held = false
    }
  }

  <button
    class="give-back"
    aria-disabled={not session.can_offer_a_jar}
    data-tip="Pour a full jar into the middle of the comb. Hold it down to give more"
    on.pointerdown={if event.button == 0 { press() }}
    // With this handler, the button hears the pointer lift even if it has slid off.
    on.pointermove={}
    on.pointerup={(@is_held, @lifted_at) = (false, event.time_stamp)}
    on.pointercancel={@is_held = false}
    on.contextmenu.prevent={}
    on.keydown={
      if not presses_a_button(event) { return }
      event.prevent_default()
      if not event.repeat { press() }
    }
    on.keyup={
      if not presses_a_button(event) { return }
      event.prevent_default()
      @is_held = false
    }
    on.blur={@is_held = false}
    // A press has already given its jar, but a screen reader can click without one.
    on.click={
      ends_a_press = @lifted_at is some(at) and event.time_stamp - at < 500.0
      if not ends_a_press { give_one() }
    }
  >
    "Give a jar back"
  </button>
}

fn presses_a_button(event: KeyEvent) -> Bool { event.key is "Enter" | " " }
