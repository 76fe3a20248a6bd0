// What was last cut off, which falls and fades.
import browser
import ./art/mark { Mark }
import ./art/painter { Painter }

var marks = List<Mark>()

// How far it has fallen, from 0 to 1.
pub var fallen = 1.0

pub fn drop(take taken: List<Mark>) {
  @marks = taken
  fall()
}

action fall() {
  restart if running

  @fallen = 0.0
  start = await Window.next_frame()
  while @fallen < 1.0 {
    now = await Window.next_frame()
    @fallen = min((now - start) / 800.0, 1.0)
  }
}

pub fn paint(painter: Painter) {
  if @fallen >= 1.0 { return }
  painter.pen.save()
  painter.pen.global_alpha = 1.0 - @fallen
  painter.pen.translate(0, 220.0 * @fallen * @fallen)
  painter.paint(@marks)
  painter.pen.restore()
}
