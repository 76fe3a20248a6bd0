// The tool that someone holds, and the gesture that they're making with it.
import ./rules/jobs { Job }
import ./rules/picking
import ./rules/point { Point }
import ./studio
import ./tools { Tool }

// A mouse and each finger have their own ids, which tell the one that's drawing from any others.
pub type Pointer = device(id: Int) | keys

pub data Stroke { pointer: Pointer, points: List<Point> }

pub var tool = Tool.wire
pub var stroke: Stroke? = none

// `reach` is how near to `at` something has to be for a tool to work on it.
pub data Aim { at: Point, reach: F64, is_by_keys: Bool = false }

pub var aim: Aim? = none

// What the tool would do where it's aimed.
pub live job: Job? = match (@tool, @aim) {
  (:snip, some(aim)) => picking.snip_at(studio.garden, aim.at, aim.reach)
  (:remove, some(aim)) => picking.removal_at(studio.garden, aim.at, aim.reach)
  else => none
}

pub fn pick_up(chosen: Tool) {
  @stroke = none
  @tool = chosen
}

pub fn cancel() {
  @stroke = none
  @aim = none
}

pub fn leave() {
  if @stroke is none { @aim = none }
}

// The browser has taken a pointer away, which may only be a palm that's resting on the sheet.
pub fn interrupt(pointer: Pointer) {
  if @stroke?.pointer == pointer { cancel() } else { leave() }
}

// A stroke that was begun with the keys gives way, since nothing is being held down for it.
pub fn press(pointer: Pointer, to: Aim) {
  if @stroke is some(stroke) and stroke.pointer != :keys { return }
  @aim = to
  @stroke = Stroke { pointer, points: [to.at] }
}

pub fn move(pointer: Pointer, to: Aim) {
  if edit @stroke is some(stroke) {
    if stroke.pointer != pointer { return }
    stroke.points.push(to.at)
  }

  @aim = to
}

pub fn release(pointer: Pointer) {
  if @stroke?.pointer != pointer { return }
  points = (@stroke.take() else return).points
  match @tool {
    :wire => tools.string_wire(points)
    :shoot => tools.plant_shoot(points)
    :snip | :remove => cut_marked()
  }
}

pub fn cut_marked() {
  tools.cut(@job else return)

  // The stump is still under the pointer, and shouldn't look as if it's the next to go.
  @aim = none
}
