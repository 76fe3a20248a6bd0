// The garden that's on the page, and its clock.
import ./rules/garden { Garden, ticks_per_second }
import ./rules/lettering

pub var garden = first_garden()
pub live season = @garden.season()

fn first_garden() -> Garden {
  lettering.spell("Hops") catch _ { Garden {} }
}

task grow {
  run while @season != :grown

  var last_frame = await Window.next_frame(), ticks_due = 0.0
  loop {
    now = await Window.next_frame()

    // A hidden tab gets no frames, and shouldn't make up for them all when it's shown again.
    ticks_due += min(now - last_frame, 250.0) / 1000.0 * F64(ticks_per_second)
    last_frame = now
    while ticks_due >= 1.0 {
      @garden.tick()
      ticks_due -= 1.0
    }
  }
}
