// Whose stroke it is, and how it ends.
import shading { Vec2, vec2 }
import test_tabs { BrowserTab, wait }
import ./helpers/holding { Holder, let_go }
import ./helpers/pointing { Spot, canvas, point, slide, tap, touch }
import ./helpers/reading { empty_jars, jars, plant_counts, wild_counts }
import ./helpers/tabs { open_window, visit_another_tab }

with test_tabs

test "a window that changes size in the middle of a press mows nothing" {
  set_time_limit(20m)
  tab = open_window(390, 800)
  tab.click("Mow")
  point(tab, :pixel(300, 500))
  tab.pointer_down()
  tab.resize(800, 700)
  wait(20ms)
  point(tab, :pixel(450, 500))
  tab.pointer_up()
  expect plant_counts(tab) == wild_counts
}

fn nudge_the_mouse_during_a_tap(tab: BrowserTab, mouse: Vec2, finger: Spot) {
  point(tab, :pixel(mouse.x, mouse.y))
  touch(tab, finger)
  point(tab, :pixel(mouse.x + 1, mouse.y))
  tab.finger_up()
  wait(250ms)
}

test "a mouse that moves while a finger is down harvests and mows nothing" {
  set_time_limit(20m)
  tab = open_window(1280, 800)
  tab.click("Harvest")
  nudge_the_mouse_during_a_tap(tab, vec2(950, 200), :pixel(640, 330))
  expect jars(tab) == empty_jars
  tab.click("Mow")
  nudge_the_mouse_during_a_tap(tab, vec2(1150, 600), :pixel(100, 560))
  expect plant_counts(tab) == ["331 nectar plants", "221 pollen plants"]
}

test "Harvest doesn't stick on if the mouse moves while Space is held, and then the focus leaves" {
  set_time_limit(20m)
  tab = open_window(1280, 800)
  tab.click("Harvest")
  tab.focus(canvas())
  point(tab, :pixel(640, 330))
  tab.key_down("space")
  point(tab, :pixel(641, 330))
  if each("press Tab", "go to another tab") == "press Tab" {
    tab.press("tab")
    tab.key_up("space")
  } else {
    // The page never hears Space being let go.
    visit_another_tab(tab)
  }

  for x in [400, 900] { point(tab, :pixel(F32(x), 200)) }
  wait(250ms)
  expect jars(tab) == empty_jars
}

// Presses near the left end of a fresh meadow, with Mow in hand.
fn begin_to_mow(tab: BrowserTab, holder: Holder) {
  for button in ["New comb", "Mow"] { tab.click(button) }
  tab.focus(canvas())
  point(tab, :pixel(200, 560))
  match holder {
    :mouse => tab.pointer_down()
    :finger => touch(tab, :pixel(200, 560))
    :enter | :space => tab.key_down(holder.name)
  }
}

fn mow_on(tab: BrowserTab, holder: Holder) {
  match holder {
    :mouse => point(tab, :pixel(300, 600))
    :finger => slide(tab, :pixel(300, 600))
    :enter | :space => tab.press("shift+right")
  }
}

type Meddling = move_mouse | move_mouse_off | right_click | click | tap | arrows | space

// A second press by a mouse or a finger is left out, since that makes a pinch.
table meddlings_with(holder: Holder) -> List<Meddling> {
  :mouse  => [:arrows, :space]
  :finger => [:move_mouse, :move_mouse_off, :right_click, :arrows, :space]
  else    => [:move_mouse, :move_mouse_off, :right_click, :click, :tap]
}

fn meddle(tab: BrowserTab, how: Meddling) {
  if how is :move_mouse | :right_click | :click { point(tab, :pixel(1150, 620)) }
  match how {
    :move_mouse => return
    :move_mouse_off => tab.hover("Pause")
    :right_click => tab.right_click(canvas())
    :click => tab.click(canvas())
    :tap => tap(tab, :pixel(1150, 620))
    :arrows => for _ in 0..3 { tab.press("shift+up") }
    :space => tab.press("space")
  }
}

test "a stroke mows just the same, whatever the mouse, a finger or the keys do meanwhile" {
  set_time_limit(20m)
  (tab, holder) = (open_window(1280, 800), each(Holder.mouse, :finger, :space))
  tab.set_frame_rate(4)
  begin_to_mow(tab, holder)
  mow_on(tab, holder)
  let_go(tab, holder)
  undisturbed = plant_counts(tab)
  expect undisturbed != wild_counts
  for how in meddlings_with(holder) {
    begin_to_mow(tab, holder)
    meddle(tab, how)
    mow_on(tab, holder)
    meddle(tab, how)
    let_go(tab, holder)
    expect (how, plant_counts(tab)) == (how, undisturbed)
  }
}

test "however a stroke ends, and whatever happened during it, nothing is mown afterward" {
  set_time_limit(20m)
  (holder, ending) = each(
    (Holder.mouse, "let go"),
    (Holder.finger, "let go"),
    (Holder.space, "let go"),
    (Holder.space, "tab away"),
    (Holder.space, "leave the window"),
  )

  tab = open_window(1280, 800)
  tab.set_frame_rate(4)
  for how in meddlings_with(holder) {
    begin_to_mow(tab, holder)
    mow_on(tab, holder)
    meddle(tab, how)
    match ending {
      "tab away" => tab.press("tab")
      "leave the window" => visit_another_tab(tab)
      else => let_go(tab, holder)
    }

    mown = plant_counts(tab)
    tab.focus(canvas())
    for after in [Meddling.arrows, :move_mouse, :arrows] { meddle(tab, after) }
    if ending != "let go" { let_go(tab, holder) }
    expect (how, plant_counts(tab)) == (how, mown)
  }
}
