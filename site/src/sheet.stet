// The canvas.
import browser
import ./art/painter { Painter }
import ./art/scene
import ./studio

var canvas: HTMLCanvasElement? = none
var pixels_across = 1200

live marks = scene.whole(studio.garden)

fn attach(element: HTMLCanvasElement) {
  @canvas = element
  ResizeObserver(_ => {
    @pixels_across = (F64(element.client_width) * window.device_pixel_ratio).to_int_clamped(3, 3600)
  }).observe(element)
}

task repaint {
  restart on studio.garden.clock, @pixels_across, @canvas is none

  painter = Painter(@canvas else return, @pixels_across, :pale) else return
  painter.paint_paper()
  painter.paint(@marks)
}

pub view Sheet() {
  <canvas
    width="1200"
    height="800"
    role="img"
    aria-label="The garden"
    on.mount={attach(element)}
  ></canvas>
}
