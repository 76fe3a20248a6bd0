// The tool that someone holds, and the gesture that they're making with it.
import widgets/toasts
import ./rules/path
import ./rules/point { Point }
import ./studio

pub table Tool | hint: Str {
  wire         | "Drag to string a wire. One that's nearly straight pulls taut."
  shoot        | "Flick a shoot in beneath a wire, or just tap there."
}

// Anything shorter is a tap.
const shortest_stroke = 20.0

// `pointer` tells the finger that's drawing from any others.
pub data Stroke { pointer: Int, points: List<Point> }

pub var tool = Tool.wire
pub var stroke: Stroke? = none

pub fn pick_up(chosen: Tool) {
  cancel()
  @tool = chosen
}

pub fn cancel() { @stroke = none }

pub fn press(pointer: Int, at: Point) {
  if @stroke is none { @stroke = Stroke { pointer, points: [at] } }
}

pub fn move(pointer: Int, at: Point) {
  if edit @stroke is some(stroke) and stroke.pointer == pointer { stroke.points.push(at) }
}

pub fn release(pointer: Int) {
  if @stroke?.pointer != pointer { return }
  points = (@stroke.take() else return).points
  match @tool {
    :wire => string_wire(points)
    :shoot => plant_shoot(points)
  }
}

fn string_wire(points: [Point]) {
  if path.length(points) < shortest_stroke {
    toasts.show("To string a wire, hold and drag.")
  } else if not studio.garden.has_wire_for(points) {
    toasts.show("There isn't that much wire left. Remove some first.", kind: :warning)
  } else {
    studio.add_wire(path.tidied(points))
  }
}

fn plant_shoot(points: [Point]) {
  if studio.garden.is_full() {
    toasts.show("The garden is full. Snip or remove a vine first.", kind: :warning)
  } else if path.length(points) < shortest_stroke {
    studio.plant([points[0], (points[0] - Point(0.0, shortest_stroke)).kept_on_sheet()])
  } else {
    studio.plant(path.tidied(points))
  }
}
