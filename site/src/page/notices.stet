// The short notices above the prompt, which say why something that the viewer tried did nothing.
import ./session

pub table Notice | words: Str {
  nothing_grows  | "Nothing grows there. Sow nearer the comb."
  no_room        | "The comb has no room for a whole jar."
}

// Keeps a notice up for long enough to read.
pub action linger(notice: Notice) {
  restart if running for notice

  await sleep(3s)
}

pub fn dismiss(notice: Notice) { linger.stop_for(notice) }

// This one follows the pointer. It only lingers for a finger, which stops pointing as it lifts.
live is_on_barren_ground = session.is_sowing_in_vain
  or (session.viewer.pointer is none and linger.running_for(:nothing_grows))

pub view Notices() {
  if @is_on_barren_ground { <Line notice={:nothing_grows}/> }
  if linger.running_for(:no_room) { <Line notice={:no_room}/> }
}

view Line(notice: Notice) {
  <p class="panel notice" role="status">{notice.words}</p>
}
