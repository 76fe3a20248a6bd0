test "a strength shows with one decimal place" {
  (typed, shown) = each(
    ("5", "5.0"),
    ("0", "0.0"),
    ("25", "25.0"),
    ("12.5", "12.5"),
    (" 4,8 ", "4.8"),
    (".5", "0.5"),
    ("5.", "5.0"),
  )

  details = Details { strength: typed }
  expect details.phrases(none) == ["{shown}% ABV"] and details.strength_refusal() is none
}

test "any other strength is refused, and doesn't show" {
  strength = each(
    "25.1",
    "26",
    "5.25",
    "-1",
    "-0.5",
    "5.-",
    "1e1",
    "5%",
    ".",
    "1.2.",
    "9".repeat(18),
    "9".repeat(30),
  )
  details = Details { strength }
  expect details.phrases(none).is_empty() and details.strength_refusal() is not none
}

test "a blank entry is neither refused nor shown" {
  details = Details { strength: each("", " "), volume: each("", " \u{a0}") }
  expect details.phrases(none).is_empty()
  expect details.strength_refusal() is none and details.volume_refusal() is none
}

test "a volume can have twelve characters, however many bytes they take" {
  letter = each("m", "½", "🍺")
  (longest, too_long) =
    (Details { volume: letter.repeat(12) }, Details { volume: letter.repeat(13) })
  expect longest.phrases(none) == [letter.repeat(12)] and longest.volume_refusal() is none
  expect too_long.phrases(none).is_empty() and too_long.volume_refusal() is not none
}

test "the details come in order, and the bottle's number is last" {
  details = Details { strength: "5", volume: "500 ml", bottled: Date.of(2027, 9, 30) }
  expect details.phrases(Bottle { number: 7, out_of: 48 })
    == ["5.0% ABV", "500 ml", "Bottled 30 Sep 2027", "No. 7 of 48"]
}
