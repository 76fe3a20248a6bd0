// How the garden is painted on the canvas.
import test_tabs
import ./helpers { color_at, open_two_vines, twine }

with test_tabs

test "on the canvas, a vine covers its wire once a turn, and is hidden by it in between" {
  set_time_limit(120s)
  tab = open_two_vines()

  // These are three turns' worth of the wire's middle. The passes behind have a darker green.
  colors = List.filled_by(64, i => color_at(tab, 400.0, 300.0 + 2.0 * F64(i)))
  seen = colors.filter(color => [twine, "#a9c84f", "#5f8a34"].has(color))
  var covered = 0
  for i in 1..seen.size {
    if seen[i - 1] == twine and seen[i] == "#a9c84f" { covered += 1 }
  }

  expect covered == 3 and not seen.has("#5f8a34")
}
