import time { Date }

fn lines_of(details: Details, place: WordsAt, bottle: Bottle? = none) -> List<Words> {
  Label { details }.lines(:details, place, bottle)
}

// Five points on a label of 90 mm, in the sheet's units.
const five_points = 5.0 * 25.4 / 72.0 * 1200.0 / 90.0

fn check_details(details: Details, place: WordsAt, bottle: Bottle) {
  label = Label { details }
  expect label.words(place).starts_with(Label {}.words(place))

  lines = label.lines(:details, place, bottle)
  expect 1 <= lines.size <= 2
  expect lines.map(it => it.text).join(" · ") == details.phrases(bottle).join(" · ")

  // A letter reaches about three quarters of its size above its line, and a quarter below.
  var above = label.lines(:subtitle, place)[0]
  for line in lines {
    expect line.size >= five_points
    expect line.at.y - 0.75 * line.size > above.at.y + 0.25 * above.size
    expect line.at.y + 0.25 * line.size + line.clearing_widths()[0] / 2.0 < 776.5
    expect ems_in(line.text) * line.size < (if place == :middle { 501.0 } else { 1001.0 })
    above = line
  }

  // The first bottle's lines are set just as this one's are.
  first = label.lines(:details, place, Bottle { ..bottle, number: 1 })
  expect first
    == lines.map(it => Words { ..it, text: it.text.replace("No. {bottle.number} of", "No. 1 of") })
}

test "long words are set smaller, and blank ones are left out" {
  marks = Label { title: "a".repeat(20), subtitle: " " }.words(:middle)
  expect marks is [:words(words)] and words.size.round() == 45.0
}

test "the details take one line, or two where there isn't room for one" {
  details = Details { strength: "5", volume: "500 ml", bottled: Date.of(2027, 1, 8) }
  expect lines_of(details, each(:top, :bottom)).map(it => it.text)
    == ["5.0% ABV · 500 ml · Bottled 8 Jan 2027"]
  expect lines_of(details, :middle).map(it => it.text)
    == ["5.0% ABV · 500 ml", "Bottled 8 Jan 2027"]
  expect lines_of(Details { ..details, volume: "" }, :middle).map(it => it.text)
    == ["5.0% ABV · Bottled 8 Jan 2027"]
  expect lines_of(Details {}, :middle).is_empty()
}

test "the widest details fit between the subtitle and the rule, and are 5 points at 90 mm" {
  details = Details {
    strength: each("", "22.5"),
    volume: each("W", "酒").repeat(each(0..=12)),
    bottled: each(none, Date.of(2027, 5, 28)),
  }

  check_details(details, each(WordsAt.all), Bottle { number: 200, out_of: 200 })
}

test "so do any others, whichever bottle they're on" (
  tenths: u8,
  volume: Text,
  bottled: Date?,
  place: WordsAt,
  a: u8,
  b: u8,
) {
  (one, other) = (Int(a) % 200 + 1, Int(b) % 200 + 1)
  details = Details { strength: "{tenths / 10}.{tenths % 10}", volume, bottled }
  check_details(details, place, Bottle { number: min(one, other), out_of: max(one, other) })
}
