// The tool that someone holds, and the gesture that they're making with it.
import widgets/toasts
import ./art/mark { Mark }
import ./art/scene
import ./rules/jobs { Job }
import ./rules/path { shortest_stroke }
import ./rules/picking
import ./rules/point { Point }
import ./studio

pub table Tool | hint: Str {
  wire         | "Drag to string a wire. One that's nearly straight pulls taut."
  shoot        | "Flick a shoot in beneath a wire, or just tap there."
  snip         | "Tap a vine to cut it there. The nearest buds below wake as side shoots."
  remove       | "Tap a wire to take it down, or a vine's foot to pull it up."
}

// `pointer` tells the finger that's drawing from any others.
pub data Stroke { pointer: Int, points: List<Point> }

pub var tool = Tool.wire
pub var stroke: Stroke? = none

// `reach` is how near to `at` something has to be for a tool to work on it.
pub data Aim { at: Point, reach: F64, is_by_keys: Bool = false }

pub var aim: Aim? = none

// What the tool would do where it's aimed.
pub live job: Job? = match (@tool, @aim) {
  (:snip, some(aim)) => picking.snip_at(studio.garden, aim.at, aim.reach)
  (:remove, some(aim)) => picking.removal_at(studio.garden, aim.at, aim.reach)
  else => none
}

// What was last cut off, and how far it has fallen, from 0 to 1.
pub var cutting = List<Mark>()
pub var fallen = 1.0

pub fn pick_up(chosen: Tool) {
  @stroke = none
  @tool = chosen
}

pub fn cancel() {
  @stroke = none
  @aim = none
}

pub fn leave() {
  if @stroke is none { @aim = none }
}

// The browser has taken a pointer away, which may only be a palm that's resting on the sheet.
pub fn interrupt(pointer: Int) {
  if @stroke?.pointer == pointer { cancel() } else { leave() }
}

pub fn press(pointer: Int, to: Aim) {
  if @stroke is some(stroke) and stroke.pointer != keyboard { return }
  @aim = to
  @stroke = Stroke { pointer, points: [to.at] }
}

pub fn move(pointer: Int, to: Aim) {
  if edit @stroke is some(stroke) {
    if stroke.pointer != pointer { return }
    stroke.points.push(to.at)
  }

  @aim = to
}

pub fn release(pointer: Int) {
  if @stroke?.pointer != pointer { return }
  points = (@stroke.take() else return).points
  match @tool {
    :wire => string_wire(points)
    :shoot => plant_shoot(points)
    :snip | :remove => cut(@job else return)
  }
}

// The keys work as one more pointer.
const keyboard = -99
const key_step = 20.0

var key_aim = Aim { at: Point(600.0, 600.0), reach: key_step, is_by_keys: true }

pub fn nudge(direction: Point) {
  @key_aim.at = (@key_aim.at + direction * key_step).kept_on_sheet()
  move(keyboard, @key_aim)
}

// A wire takes one press to start and another to end. Nothing is cut that wasn't already marked, so
// with nothing marked, a press only shows where the keys are aimed.
pub fn press_key() {
  if @stroke is not none { return release(keyboard) }
  match @tool {
    :wire => press(keyboard, @key_aim)
    :shoot => {
      press(keyboard, @key_aim)
      release(keyboard)
    }
    :snip | :remove => if @job is some(marked) { cut(marked) } else { @aim = @key_aim }
  }
}

fn cut(chosen: Job) {
  @cutting = scene.taken_by(chosen, studio.garden)
  studio.carry_out(chosen)

  // The stump is still under the pointer, and shouldn't look as if it's the next to go.
  @aim = none
  let_fall()
}

action let_fall() {
  restart if running

  @fallen = 0.0
  start = await Window.next_frame()
  while @fallen < 1.0 {
    now = await Window.next_frame()
    @fallen = min((now - start) / 800.0, 1.0)
  }
}

fn string_wire(points: [Point]) {
  if path.is_tap(points) {
    toasts.show("To string a wire, hold and drag.")
  } else if not studio.garden.has_wire_for(points) {
    toasts.show("There isn't that much wire left. Remove some first.", kind: :warning)
  } else {
    studio.add_wire(path.tidied(points))
  }
}

fn plant_shoot(points: [Point]) {
  if studio.garden.is_full() {
    toasts.show("The garden is full. Snip or remove a vine first.", kind: :warning)
  } else if path.is_tap(points) {
    studio.plant([points[0], (points[0] - Point(0.0, shortest_stroke)).kept_on_sheet()])
  } else {
    studio.plant(path.tidied(points))
  }
}
