// What's on screen in any window, without opening the notebook.
import ../report { Report }
import ../rules/hive { jar_portions }
import ../rules/season { Date }
import ./session

pub view Almanac(notes: Report) {
  <div class="panel almanac">
    <Calendar date={notes.date}/>
    <Jars full={notes.full_jars} in_next={notes.in_next_jar}/>
    <GiveBackButton/>
  </div>
}

pub view Obituary(notes: Report) {
  <p class="panel obituary" role="alert">
    <b>"The bees starved on day {notes.day}. You took {notes.full_jars.with_noun("jar")}."</b>
    "Press New comb to start again."
  </p>
}

view Calendar(date: Date?) {
  <label class="calendar">
    <input
      type="checkbox"
      role="switch"
      aria-label="Seasons"
      aria-describedby="date"
      checked={date is not none}
      on.change={session.set_seasons(checked)}
    />
    <span>
      <small>"Seasons"</small>
      <b id="date">
        if date is some(today) { "{today.season.label}, day {today.day}" } else { "Off" }
      </b>
    </span>
  </label>
}

// The picture is of the jar that's being filled.
view Jars(full: Int, in_next: Int) {
  <div class="jars">
    <div class="jar" aria-hidden="true">
      <div class="level" style.height="{F64(in_next) * 100.0 / F64(jar_portions)}%"></div>
    </div>
    <p>
      <b>{full.with_noun("full jar")}</b><small>"{in_next} of {jar_portions} in the next"</small>
    </p>
  </div>
}

// It's only marked as disabled, so that it keeps the focus when the last jar has gone.
pub view GiveBackButton() {
  <button
    class="give-back"
    aria-disabled={not session.can_offer_a_jar}
    on.click={session.give_jar_back()}
  >
    "Give a jar back"
  </button>
}
