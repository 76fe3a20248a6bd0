// The garden that's on the page, with its history and its clock.
import extra/undo { History }
import ./rules/frames { Frame }
import ./rules/garden { Garden, ticks_per_second }
import ./rules/lettering
import ./rules/point { Point }
import ./rules/shears { Job }

pub var garden = first_garden()
pub var history = History<Garden>.new(max_steps: 60)
pub var is_paused = false
pub live season = @garden.season()

fn first_garden() -> Garden {
  lettering.spell("Hops") catch _ { panic("every letter of Hops has a shape") }
}

// Everything that someone does to the garden goes through here, as one step that can be undone.
fn change<E>(make_change: fn(edit Garden) fails E) fails E {
  @history.change(edit @garden, make_change)
}

pub fn start_from(frame: Frame) { change(it => it = frame.planted()) }
pub fn spell(name: Str) { change(it => it = lettering.spell(name)) }
pub fn add_wire(points: [Point]) { change(it => it.add_wire(points)) }
pub fn plant(points: [Point]) { change(it => it.plant(points)) }
pub fn carry_out(job: Job) { change(it => job.carry_out(edit it)) }

pub fn undo() { @history.undo(edit @garden) }
pub fn redo() { @history.redo(edit @garden) }

pub fn pause_or_resume() { @is_paused = not @is_paused }
pub fn finish_growing() { @garden.finish_growing() }

task grow {
  run while @season != :grown and not @is_paused

  var last_frame = await Window.next_frame(), ticks_due = 0.0
  loop {
    now = await Window.next_frame()

    // A hidden tab gets no frames, and shouldn't make up for them all when it's shown again.
    ticks_due += min(now - last_frame, 250.0) / 1000.0 * F64(ticks_per_second)
    last_frame = now
    while ticks_due >= 1.0 {
      @garden.tick()
      ticks_due -= 1.0
    }
  }
}
