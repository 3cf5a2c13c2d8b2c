// The words and figures that the panels show. They're taken four times a second, since any that
// changed on every frame would be too quick to read.
import ../captions
import ../places
import ../report { Report }
import ../rules/grid { CellId }
import ./session

pub var notes: Report? = none
pub var bee_caption: Text? = none
pub var cell_caption: Text? = none

pub live has_seasons = @notes?.date is not none
pub live has_starved = @notes?.has_starved == true

task take_readings {
  loop {
    write_notes()
    write_captions()
    await sleep(250ms)
  }
}

// A button that changes the notes calls this at once, so a new comb never has the old one's score.
pub fn write_notes() {
  shown = session.current
  @notes = Report.of(shown.colony, shown.meadow, was_forming: @notes?.is_forming == true)
}

fn write_captions() {
  bees = session.current.colony
  @bee_caption = session.current.followed.map(bee => captions.of_bee(bees, bee))
  @cell_caption =
    pointed_cell().map(id => captions.of_cell(bees.hive.cells[id], has_starved: bees.has_starved))
}

fn pointed_cell() -> CellId? { places.cell_at(try session.viewer.place(session.current)) }
