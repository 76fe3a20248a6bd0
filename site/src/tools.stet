// The four tools, and what each does to the garden when it's used.
import widgets/toasts
import ./art/scene
import ./cutting
import ./rules/jobs { Job }
import ./rules/path { shortest_stroke }
import ./rules/point { Point }
import ./studio

pub table Tool | hint: Str {
  wire         | "Drag to string a wire. One that's nearly straight pulls taut."
  shoot        | "Flick a shoot in beneath a wire, or just tap there."
  snip         | "Tap a vine to cut it there. The nearest buds below wake as side shoots."
  remove       | "Tap a wire to take it down, or a vine's foot to pull it up."
}

pub fn string_wire(points: [Point]) {
  if path.is_tap(points) {
    toasts.show("To string a wire, hold and drag.")
  } else if not studio.garden.has_wire_for(points) {
    toasts.show("There isn't that much wire left. Remove some first.", kind: :warning)
  } else {
    studio.add_wire(path.tidied(points))
  }
}

pub fn plant_shoot(points: [Point]) {
  if studio.garden.is_full() {
    toasts.show("The garden is full. Snip or remove a vine first.", kind: :warning)
  } else if path.is_tap(points) {
    studio.plant([points[0], (points[0] - Point(0.0, shortest_stroke)).kept_on_sheet()])
  } else {
    studio.plant(path.tidied(points))
  }
}

pub fn cut(job: Job) {
  taken = scene.taken_by(job, studio.garden)
  studio.carry_out(job)
  cutting.drop(taken)
}
