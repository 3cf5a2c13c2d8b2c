// A wide window has its panels beside the comb, and a narrow one keeps them in a dialog. The zoom's
// buttons move with them.
import icons { Icon }
import extra/zoomable/buttons { Buttons }
import widgets/dialog { Dialog }
import ../report { Report }
import ./cell_key { CellKey }
import ./frame
import ./habits { Habits }
import ./notebook { Notebook }
import ./session

pub view Panels(notes: Report) {
  var is_open = false

  <aside class="panel note left"><Habits on.follow={session.follow(value)}/></aside>
  <aside class="panel note right"><Notebook notes={notes}/></aside>
  <aside class="panel note key"><CellKey/></aside>
  <button class="panel open-notes" on.click={@is_open = true}>
    <Icon name={icons.book_open}/>
    "Notebook"
  </button>
  if @is_open {
    <Dialog class="panel note" aria-label="Notebook" on.close={@is_open = false}>
      <Habits
        on.follow={
          session.follow(value)
          @is_open = false
        }
      />
      <CellKey/>
      <Notebook notes={notes}/>
      <button on.click={@is_open = false}>"Close"</button>
    </Dialog>
  }
}

pub view ZoomButtons() {
  <div class="zoom">
    <Buttons
      can_zoom_in={frame.can_zoom_in}
      can_zoom_out={frame.can_zoom_out}
      on.zoom={session.magnify(value)}
    />
  </div>
}
