// Makes a double tap one press. The first tap may put any control under the finger, so this hears
// every click before its target does, and no button needs a check of its own for that.
//
// It only covers the same spot, and no keys, so `Lectern` in host_stage.stet also turns off its
// whole card after "Answered, start the next". That can't replace this: if the card gets shorter,
// the second tap lands on whatever was below it, such as "Close to new questions".
import browser

const double_tap_ms = 1000.0

// In pixels. A finger never lands twice on just the same point.
const spot_radius = 24.0

// Any button is taken to change something, unless it's a tab, only opens and closes, or says so.
const buttons = "button:not([role=tab], [aria-expanded], [data-changes-nothing]), [role=option]"

data Touch { x: F64, y: F64, at_ms: F64 }

fn Touch.repeats(self, first: Touch) -> Bool {
  @at_ms - first.at_ms < double_tap_ms and (@x - first.x).hypot(@y - first.y) <= spot_radius
}

data Tap { touch: Touch, is_on_button: Bool }

pub view IgnoreSecondTaps(children: view()) {
  // Where and when the finger came down. A long hold or a busy page can make its click much later.
  var landed: Touch? = none
  var counted: List<Tap> = []

  // A notice is drawn outside this view, so a tap on one has only its click to go by.
  fn tap_of(event: MouseEvent) -> Tap {
    Tap {
      touch: @landed
        else Touch { x: event.client_x, y: event.client_y, at_ms: window.performance.now() },
      is_on_button: event.target?.as<Element>()?.closest(buttons) is not none,
    }
  }

  fn is_second(tap: Tap) -> Bool {
    @counted.any(
      first => tap.touch.repeats(first.touch) and (first.is_on_button or tap.is_on_button)
    )
  }

  fn count_or_ignore(click: MouseEvent) {
    if click.detail == 0 { return }  // It came from a key.

    tap = tap_of(click)
    @landed = none
    if is_second(tap) {
      click.prevent_default()
      click.stop_immediate_propagation()
    } else {
      @counted.retain(it => tap.touch.at_ms - it.touch.at_ms < double_tap_ms)
      @counted.push(tap)
    }
  }

  task listen {
    window.on_pointerdown(_ => @landed = none, capture: true)
    window.on_click(event => count_or_ignore(event), capture: true)

    // Otherwise a field would still get the focus, and bring up a phone's keyboard.
    window.on_mousedown(event => {
      if is_second(tap_of(event)) { event.prevent_default() }
    })

    await until false
  }

  <div
    on.pointerdown={@landed = Touch {
      x: event.client_x,
      y: event.client_y,
      at_ms: event.time_stamp,
    }}
  >
    children()
  </div>
}
