// The line above the toolbar, which says what the viewer can do next.
import ./frame
import ./notices { Notices }
import ./readings
import ./session

pub view Prompt() {
  <p class="panel keys">
    "Arrows point, faster with Shift. Space clicks, or drags while it's held. + and − zoom."
  </p>
  <Notices/>
  if frame.is_holding_piece {
    <div class="panel prompt">
      <p>"Drag the piece to turn it."</p>
      <button
        class="small primary"
        autofocus={not session.is_on_keys}
        on.click={session.put_back(3)}
      >
        "Turn it around"
      </button>
      <button class="small" on.click={session.put_back(0)}>"Put it back"</button>
    </div>
  }
  if readings.bee_caption is some(caption) {
    <div class="panel prompt">
      <p class="changing">{caption}</p>
      <button class="small" on.click={session.follow_bee(none)}>
        if readings.has_starved { "Look away" } else { "Let her go" }
      </button>
    </div>
  } else if not frame.is_holding_piece {
    <ToolPrompt/>
  }
}

view ToolPrompt() {
  <div class="panel prompt">
    if session.tool == :knife {
      <p>
        "Click or drag on the comb to cut across the rings."
        if not readings.has_starved { " On Fast, you can watch them mend." }
      </p>
      <button class="small" on.click={session.cut_a_piece()}>"Cut for me"</button>
    } else if readings.cell_caption is some(caption) {
      <p class="changing">{caption}</p>
    } else if session.tool == :harvest {
      <p>
        "Brush the comb to put its honey in jars."
        if not readings.has_starved { " Leave the bees enough to live on." }
      </p>
    } else if readings.has_seasons and session.tool.when_it_blooms() is some(words) {
      // A finger gets no tooltip.
      <p>"{words} Brush the meadow to sow it."</p>
    } else if readings.has_starved {
      <p>"Brush the meadow to sow or mow it, or take the knife to the comb."</p>
    } else {
      <p>"Brush the meadow to change what the bees bring home, or take the knife to the comb."</p>
    }
  </div>
}
