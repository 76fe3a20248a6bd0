import ../rules/point { Point, down }

// The words that a viewer shows for a file's one line of text.
fn words_shown(file: Str) -> Text? {
  (tag, rest) = (try file.cut_text("<text ").1).cut('>')
  var words: Text = (try rest).cut('<').0
  for (entity, letter) in [
    ("&lt;", "<"),
    ("&gt;", ">"),
    ("&quot;", `"`),
    ("&#39;", "'"),
    ("&#13;", "\r"),
  ] {
    words = words.replace(entity, letter)
  }

  if not tag.contains("xml:space='preserve'") { words = words.words().list().join(" ") }
  words.replace("&amp;", "&")
}

fn is_allowed_in_xml(letter: Char) -> Bool {
  letter is '\t' | '\n' | '\r' | ' '..='\u{fffd}' or letter >= '\u{10000}'
}

test "a figure is placed, turned and sized as its mark says" {
  cone = Stamp { figure: :cone, at: Point(10.0, 20.0), angle: down, size: 25.0 }
  file = document([:stamp(cone)], :pale, :paper)
  expect file.contains("<g id='cone-0'>")
  expect file.contains("href='#cone-0' transform='translate(10.0 20.0) rotate(90.0) scale(0.250)'")
}

test "a strand bends round its middle points" {
  points = [Point(0.0, 0.0), Point(8.0, 0.0), Point(8.0, 8.0), Point(0.0, 8.0)]
  file = document([:strand(Strand { points, width: 2.0, ink: :twine })], :pale, :paper)
  expect file.contains("d='M0.0 0.0Q8.0 0.0 8.0 4.0Q8.0 8.0 0.0 8.0L0.0 8.0' stroke='#a9683a'")
}

test "whatever the words are, the file is XML, and shows them as they were typed" (text: Text) {
  words = Words { text, at: Point(600.0, 400.0), size: 30.0, is_italic: false }
  file = document([:words(words)], :pale, :paper)
  for letter in file.chars { expect is_allowed_in_xml(letter) }

  var typed = ""
  for letter in text.chars {
    typed.push_char(if is_allowed_in_xml(letter) { letter } else { '\u{fffd}' })
  }

  expect words_shown(file) == typed
}

test "words have a clearing of paper, or a hole in the artwork if there's no paper" {
  words = Words { text: "Ale", at: Point(600.0, 400.0), size: 33.3, is_italic: false }
  marks: List<Mark> = [:stamp(Stamp { figure: :cone, at: words.at, size: 25.0 }), :words(words)]
  lines = [20, 15, 10, 5].map(width => "<use href='#label-1-line-0' stroke-width='{width}.0'/>")
  clearing = "stroke-linejoin='round'>{lines.join("")}</g>"
  expect document(marks, :stout, :paper)
    .contains("</g><g stroke='#1c1410' {clearing}<text id='label-1-line-0'")

  bare = document(marks, :stout, :see_through)
  expect bare.contains("<g stroke='black' {clearing}</mask>") and not bare.contains("#1c1410")
  expect bare.cut_text("<g mask='url(#label-1-clearing)'>").1?.contains("#cone-0") == true
}
