// The ways of holding a press down.
import test_tabs { BrowserTab }

pub const give_back = "Give a jar back"

pub type Holder = mouse | finger | enter | space

// Holds down the button that gives a jar back.
pub fn hold(tab: BrowserTab, holder: Holder) {
  match holder {
    :mouse => {
      tab.hover(give_back)
      tab.pointer_down()
    }
    :finger => tab.finger_down(give_back, 20.0, 15.0)
    :enter | :space => {
      tab.focus(give_back)
      tab.key_down(holder.name)

      // The keyboard's own repeats mustn't add to the button's.
      for _ in 0..5 { tab.key_repeat(holder.name) }
    }
  }
}

pub fn let_go(tab: BrowserTab, holder: Holder) {
  match holder {
    :mouse => tab.pointer_up()
    :finger => tab.finger_up()
    :enter | :space => tab.key_up(holder.name)
  }
}
