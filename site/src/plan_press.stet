// A press of the plan's button, from when it goes down until it's clicked. Pressing it saves any
// quote that's being typed, so the plan may change in that time.
import ../../src/plans { HerdPlan }
import ../../src/stays { ShownStay }

// What the plan's screen is drawn from.
pub data Picture { found: HerdPlan, all_stays: List<ShownStay> }

pub type Input = pointer | key

// `seen` was on the screen as the press began. It's kept after the hold, since a click can still
// come, as when it was some other key that went up.
data Press { seen: Picture, is_held: Bool = true }

pub helper plan_press(latest: Picture) {
  var press: Press? = none

  // The screen holds still during a press, since a button that moves or goes would lose its click.
  pub live shown = if @press is some(press) and press.is_held { press.seen } else { latest }

  pub action begin(by: Input) {
    restart if running

    @press = Press { seen: @shown }
    match by {
      :pointer => await Window.wait_for(["pointerup", "pointercancel", "contextmenu", "blur"])
      :key => await Window.wait_for(["keyup", "blur"])
    }

    await sleep(500ms)  // A tap's click comes a little after the finger lifts.
    if edit @press is some(press) { press.is_held = false }
  }

  // Returns the plan that was pressed. A screen reader may click with no press before it.
  pub fn finish() -> HerdPlan { @press.take()?.seen.found else latest.found }
}
