// The arrows and Enter, which work on the sheet as one more pointer.
import ./hand { Aim }
import ./rules/point { Point }

const step = 20.0

// The keys keep their own place, wherever the mouse goes meanwhile.
var aim = Aim { at: Point(600.0, 600.0), reach: step, is_by_keys: true }

// Where to show the keys' ring, if it's they that are aiming the tool.
pub live cursor: Point? = if hand.aim is some(shown) and shown.is_by_keys { shown.at } else { none }

pub fn nudge(direction: Point) {
  @aim.at = (@aim.at + direction * step).kept_on_sheet()
  hand.move(:keys, @aim)
}

// A wire takes one press to start and another to end. Nothing is cut that wasn't already marked, so
// with nothing marked, a press only shows where the keys are aimed.
pub fn press_enter() {
  if hand.stroke is not none { return hand.release(:keys) }
  match hand.tool {
    :wire => hand.press(:keys, @aim)
    :shoot => {
      hand.press(:keys, @aim)
      hand.release(:keys)
    }
    :snip | :remove => if hand.job is none { hand.move(:keys, @aim) } else { hand.cut_marked() }
  }
}
