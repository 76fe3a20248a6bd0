// The canvas.
import browser
import ./art/mark { Mark, Strand }
import ./art/painter { Painter }
import ./art/scene
import ./hand
import ./rules/point { Point, sheet_width }
import ./rules/wire { Wire }
import ./studio

var canvas: HTMLCanvasElement? = none
var pixels_across = 1200

live marks = scene.whole(studio.garden)

// The stroke that's being drawn.
fn sketch() -> List<Mark> {
  points = hand.stroke?.points else return []
  match hand.tool {
    :wire => scene.strung(Wire { beads: points })
    :shoot => [:strand(Strand { points, width: 3.0, ink: :stem })]
  }
}

fn attach(element: HTMLCanvasElement) {
  @canvas = element
  ResizeObserver(_ => {
    @pixels_across = (F64(element.client_width) * window.device_pixel_ratio).to_int_clamped(3, 3600)
  }).observe(element)
}

task repaint {
  restart on @marks, hand.stroke, @pixels_across, @canvas is none

  painter = Painter(@canvas else return, @pixels_across, :pale) else return
  painter.paint_paper()
  painter.paint(@marks)
  painter.paint(sketch())
}

fn position(event: PointerEvent) -> Point {
  (Point(event.x, event.y) * (sheet_width / event.width)).kept_on_sheet()
}

pub view Sheet() {
  <canvas
    width="1200"
    height="800"
    role="img"
    aria-label="The garden"
    on.mount={attach(element)}
    on.pointerdown={if event.button == 0 { hand.press(event.id, position(event)) }}
    on.pointermove={hand.move(event.id, position(event))}
    on.pointerup={hand.release(event.id)}
    on.pointercancel={hand.cancel()}
  ></canvas>
}
