import icons { Drawing, Icon }
import ../tools { Pace, Tool, Upset, tool_tip, upset_tip }
import ./notices
import ./readings
import ./session

table tool_icon(tool: Tool) -> Drawing {
  :sunflower  => icons.sun
  :clover     => icons.clover
  :poppy      => icons.flower_2
  :cornflower => icons.flower
  :shears     => icons.scissors
  :knife      => icons.slice
  :harvest    => icons.amphora
}

table pace_icon(pace: Pace) -> Drawing {
  :paused => icons.pause
  :slow   => icons.snail
  :normal => icons.play
  :fast   => icons.fast_forward
}

table upset_icon(upset: Upset) -> Drawing {
  :jumble   => icons.shuffle
  :frost    => icons.snowflake
  :new_comb => icons.hexagon
}

pub view Toolbar() {
  <div class="toolbar">
    <div class="panel" role="group" aria-label="Tools">
      for tool in Tool.all {
        <button
          class="tool-{tool.name}"
          aria-pressed={session.tool == tool}
          data-tip={tool_tip(tool, readings.has_starved)}
          on.click={
            notices.dismiss(:nothing_grows)
            session.choose_tool(tool)
          }
        >
          <Icon name={tool_icon(tool)}/>
          {tool.label}
        </button>
      }
    </div>
    <div class="panel" role="group" aria-label="Pace">
      for pace in Pace.all {
        <button aria-pressed={session.pace == pace} on.click={session.choose_pace(pace)}>
          <Icon name={pace_icon(pace)}/>
          {pace.label}
        </button>
      }
    </div>
    <Experiments/>
  </div>
}

pub view Experiments() {
  <div class="panel" role="group" aria-label="Experiments">
    for upset in Upset.all {
      <button
        data-tip={upset_tip(upset, readings.has_starved)}
        on.click={
          session.upset(upset)
          readings.write_notes()
        }
      >
        <Icon name={upset_icon(upset)}/>
        {upset.label}
      </button>
    }
  </div>
}
