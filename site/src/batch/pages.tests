import time { Date }
import ../art/details { Details }
import ../helpers { lines_in, occurrences }
import ./layout { Bottles, LabelWidth, PageSize }

fn pages_of(bottles: Bottles, label_width: LabelWidth, page_size: PageSize = :a4) -> Pages {
  batch = Batch { bottles, label_width, page_size }
  Pages { batch, is_numbered: true, label: Label {}, words_at: :middle, backing: :paper }
}

fn placings(file: Str) -> List<Text> {
  file.split_text("<g transform='").list()[1..].map(part => Text(part.cut('\'').0))
}

test "a short page of turned labels is saved at its true size" {
  file = pages_of(48, 90).file(5, "<circle/>")
  expect file.contains("width='210mm' height='297mm'") and file.contains("viewBox='0 0 210 297'")

  // A label that's turned clockwise has its own top left corner at the top right of its place.
  expect placings(file) == [72, 135, 198].map(right => "translate({right} 10.5) rotate(90)")
  expect occurrences(file, "<svg width='90' height='60'") == 3
  expect lines_in(file).filter(it => it.starts_with("No."))
    == ["No. 46 of 48", "No. 47 of 48", "No. 48 of 48"]
  expect file.contains("d='M12 4l0 5M12 288l0 5M72 4l0 5") and file.contains("M201 100.5l5 0'")
}

test "an upright label is saved on a Letter page" {
  file = pages_of(49, 90, page_size: :letter).file(6, "<circle/>")
  expect file.contains("width='215.9mm' height='279.4mm'")
  expect placings(file) == ["translate(16.45 15.2)"]
    and file.contains("<svg width='90' height='60'")
  expect lines_in(file) == ["Backyard Pale Ale", "grown and brewed at home", "No. 49 of 49"]
}

test "each bottle has one label, and they're all the same but for their numbers" {
  details = Details { strength: "12.5", volume: "12 fl oz", bottled: Date.of(2027, 1, 8) }
  pages = Pages {
    ..pages_of(120, each(40, 90, 190)),
    label: Label { details },
    words_at: each(:middle, :bottom),
    backing: each(Backing.all),
  }

  var labels = List<Text>()
  for page in 0..pages.batch.page_count() {
    for part in pages.file(page, "").split_text("<svg width=").list()[1..] {
      number = labels.size + 1
      expect part.contains("No. {number} of 120</text>")
      label = part.cut_text("</svg>").0
      labels.push(label.replace("No. {number} of", "No. of").replace("label-{number}-", "label-"))
    }
  }

  expect labels.size == 120 and labels.all(it => it == labels[0])
}

test "the words that would be under 5 points are named" {
  plain = Pages { ..pages_of(24, 66), is_numbered: false }
  expect plain.too_small() == [:subtitle]
  expect Pages { ..pages_of(24, 67), is_numbered: false }.too_small().is_empty()
  expect pages_of(24, 67).too_small() == [:details]
  expect Pages { ..plain, label: Label { title: "a".repeat(30), subtitle: "" } }.too_small()
    == [:title]
}

test "at 90 mm the details aren't too small, wherever the words are" {
  details = Details {
    strength: "12.5",
    volume: each("12 fl oz", "酒".repeat(12)),
    bottled: Date.of(2027, 5, 28),
  }

  pages = Pages { ..pages_of(200, 90), label: Label { details }, words_at: each(WordsAt.all) }
  expect pages.too_small().is_empty()
}
