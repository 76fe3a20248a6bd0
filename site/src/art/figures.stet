// The drawings of a leaf, a cone and so on. Each has its foot at the origin, and is 100 long
// along the x axis.
import ../rules/path { on_curve }
import ../rules/point { Point, toward }
import ./mark { Figure, Ink, Shade }

pub const length = 100.0

// Every figure fits in a square that has this corner and this width.
pub const box_corner = Point(-52.0, -80.0)
pub const box_width = 160.0

// `path` is in SVG's notation, which a canvas reads too.
pub data Part { path: Text, fill: Ink? = none, stroke: Ink? = none, width: F64 = 0.0 }

pub fn parts_of(figure: Figure) -> List<Part> {
  match figure {
    :leaf(true, shade) => leaf(five_lobes, shade)
    :leaf(false, shade) => leaf(three_lobes, shade)
    :cone => cone()
    :bud => [-0.5, 0.5, 0.0].map(angle => Part {
      ..bract(origin, angle, 90.0 - 50.0 * angle.abs(), 20.0, :young_leaf),
      width: 5.0,
    })
    :peg => [
      Part {
        path: "M-40 0a40 40 0 0 0 80 0a40 40 0 0 0 -80 0Z",
        fill: :twine,
        stroke: :outline,
        width: 12.0,
      },
    ]
  }
}

const origin = Point(0.0, 0.0)

pub fn pair(point: Point) -> Text { "{point.x.to_fixed(1)} {point.y.to_fixed(1)}" }

// A lobe's edge bulges out from the notch before it to its tip, and back to the notch after it.
data Lobe { bulge_out: Point, tip: Point, bulge_back: Point, notch: Point }

fn lobe(numbers: [F64; 8]) -> Lobe {
  [a, b, c, d, e, f, g, h] = numbers
  Lobe { bulge_out: Point(a, b), tip: Point(c, d), bulge_back: Point(e, f), notch: Point(g, h) }
}

// These are the side lobes of half a leaf, from its stalk toward its point.
const five_lobes = [
  lobe([-30.0, 14.0, -9.0, 50.0, 12.0, 45.0, 15.0, 33.0]),
  lobe([24.0, 60.0, 62.0, 58.0, 64.0, 28.0, 39.0, 14.0]),
]

const three_lobes = [lobe([-34.0, 48.0, 50.0, 57.0, 58.0, 30.0, 42.0, 17.0])]

fn leaf(lobes: [Lobe], shade: Shade) -> List<Part> {
  var edge: List<Point> = [origin], notch = origin
  for side in lobes {
    edge += toothed(notch, side.bulge_out, side.tip)
      + toothed(side.notch, side.bulge_back, side.tip).reversed()
    notch = side.notch
  }

  edge += toothed(notch, Point(68.0, 36.0), Point(length, 0.0))
  other_edge = edge.reversed().map(point => Point(point.x, -point.y))
  (shadowed, lit) = inks_of(shade)
  [
    Part { path: polygon(edge + other_edge), fill: shadowed },
    Part { path: polygon(edge), fill: lit },
    Part { path: veins(lobes), stroke: :vein, width: 1.7 },
    Part { path: polygon(edge + other_edge), stroke: :outline, width: 2.4 },
  ]
}

// A leaf is folded along its midrib, so its two halves differ.
table inks_of(shade: Shade) -> (Ink, Ink) {
  :dark     => (:dark_leaf, :leaf)
  :middling => (:leaf, :light_leaf)
  :light    => (:light_leaf, :young_leaf)
}

// A curve with saw teeth, which lean toward its tip.
fn toothed(from: Point, bulge: Point, tip: Point) -> List<Point> {
  teeth = ((from.distance(bulge) + bulge.distance(tip)) / 16.0).to_int_clamped(2, 9)
  var points = List<Point>()
  for tooth in 0..teeth {
    points.push(on_curve(from, bulge, tip, F64(tooth) / F64(teeth)))
    if tooth == teeth - 1 { break }
    point = on_curve(from, bulge, tip, (F64(tooth) + 1.1) / F64(teeth))
    points.push(point + toward((point - from.mix(tip, 0.5)).angle()) * 4.0)
  }

  points + [tip]
}

fn polygon(points: [Point]) -> Text { "M{points.map(pair).join("L")}Z" }

fn veins(lobes: [Lobe]) -> Text {
  var lines = "M0 0L88 0M66 15L48 0L66 -15M78 9L66 0L78 -9"
  for side in lobes {
    end = side.tip * 0.84
    lines.add("M{pair(end)}L0 0L{pair(Point(end.x, -end.y))}")
  }

  lines
}

// A cone is built from its point up to its stalk, so that each row of bracts laps over the last.
fn cone() -> List<Part> {
  var parts: List<Part> = [bract(Point(62.0, 0.0), 0.0, 38.0, 17.0, :cone_shade)]
  for (along, spread) in [(48.0, 0.4), (29.0, 0.6), (11.0, 0.75)] {
    parts.push(bract(Point(along, -3.0), -spread, 44.0, 19.0, :cone_shade))
    parts.push(bract(Point(along, 3.0), spread, 44.0, 19.0, :cone))
    parts.push(bract(Point(along - 10.0, 0.0), 0.0, 44.0, 22.0, :cone))
  }

  parts + [-0.85, 0.85].map(angle => bract(origin, angle, 33.0, 15.0, :young_leaf))
}

// A scale that's round at its foot and pointed at its end.
fn bract(foot: Point, angle: F64, long: F64, wide: F64, fill: Ink) -> Part {
  along = toward(angle) * long
  across = toward(angle).turned_right() * wide
  left = "{pair(foot - across)} {pair(foot + along * 0.65 - across)} {pair(foot + along)}"
  right = "{pair(foot + along * 0.65 + across)} {pair(foot + across)} {pair(foot)}"
  Part { path: "M{pair(foot)}C{left}C{right}Z", fill, stroke: :outline, width: 2.3 }
}
