// The sheet, where the garden is painted and the tools are used.
import browser
import ./art/mark { Mark, Strand }
import ./art/painter { Painter }
import ./art/paper { Palette }
import ./art/scene
import ./cutting
import ./hand { Aim }
import ./keys
import ./rules/jobs { Job }
import ./rules/point { Point, sheet_width }
import ./rules/side_shoots { bud_below }
import ./rules/wire { Wire }
import ./studio
import ./sun { SunSlider }

// The rings that mark where the keys are aimed, where a snip would cut, and the joint whose side
// shoots it would wake.
table Ring | radius: F64 | color: Str {
  keys     | 8.0         | "#f7c948"
  cut      | 11.0        | "#ffffff"
  joint    | 6.0         | "#d9f76a"
}

fn Ring.paint(self, painter: Painter, at: Point) { painter.paint_ring(at, @radius, @color) }

var canvas: HTMLCanvasElement? = none
var pixels_across = 1200

live marks = scene.labeled(studio.garden, studio.label, :paper)

// The stroke that's being drawn.
fn sketch() -> List<Mark> {
  points = hand.stroke?.points else return []
  match hand.tool {
    :wire => scene.strung(Wire { beads: points })
    :shoot => [:strand(Strand { points, width: 3.0, ink: :stem })]
    :snip | :remove => []
  }
}

fn attach(element: HTMLCanvasElement) {
  @canvas = element
  ResizeObserver(_ => {
    @pixels_across = (F64(element.client_width) * window.device_pixel_ratio).to_int_clamped(3, 3600)
  }).observe(element)
}

task repaint {
  restart on @marks,
    studio.label.paper,
    hand.stroke,
    hand.job,
    keys.cursor,
    cutting.fallen,
    @pixels_across,
    @canvas is none

  palette = Palette.living(studio.label.paper)
  painter = Painter(@canvas else return, @pixels_across, palette, :paper) else return
  painter.paint(@marks)
  painter.paint(sketch())
  if hand.job is some(job) { paint_job(painter, job) }
  if keys.cursor is some(at) { Ring.keys.paint(painter, at) }
  cutting.paint(painter)
}

// Shows what a job would take, and for a snip, the cut and the buds that it would wake.
fn paint_job(painter: Painter, job: Job) {
  Painter { ..painter, palette: :withered }.paint(scene.taken_by(job, studio.garden))
  :snip(cut) = job else return
  vines = studio.garden.vines
  if bud_below(vines, cut) is some(bud) { Ring.joint.paint(painter, vines.point(bud)) }
  Ring.cut.paint(painter, vines.point(cut))
}

fn aim_of(event: PointerEvent) -> Aim {
  scale = sheet_width / event.width
  Aim { at: (Point(event.x, event.y) * scale).kept_on_sheet(), reach: 16.0 * scale }
}

pub view Sheet() {
  <div class="sheet">
    <SunSlider/>
    <Picture/>
  </div>
}

view Picture() {
  <canvas
    width="1200"
    height="800"
    role="application"
    tabindex="0"
    aria-label="The garden"
    on.mount={attach(element)}
    on.pointerdown={if event.button == 0 { hand.press(:device(event.id), aim_of(event)) }}
    on.pointermove={hand.move(:device(event.id), aim_of(event))}
    on.pointerup={hand.release(:device(event.id))}
    on.keydown.left.prevent={keys.nudge(Point(-1.0, 0.0))}
    on.keydown.right.prevent={keys.nudge(Point(1.0, 0.0))}
    on.keydown.up.prevent={keys.nudge(Point(0.0, -1.0))}
    on.keydown.down.prevent={keys.nudge(Point(0.0, 1.0))}
    on.keydown.enter={if not event.repeat { keys.press_enter() }}
    on.blur={hand.cancel()}
    on.pointerleave={hand.leave()}
    on.pointercancel={hand.interrupt(:device(event.id))}
  ></canvas>
}
