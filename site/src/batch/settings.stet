// What's been chosen in the preview.
import json { Json }
import unicode
import ./layout { Batch, Bottles, LabelWidth, PageSize }

// The numbers are kept as they were typed, even if they're refused.
pub data Settings is Json {
  bottles: Text = "24",
  label_width: Text = "90",
  page_size: PageSize = :a4,
  is_numbered: Bool = false,
}

fn whole_number(typed: Str) -> Int? { unicode.trim(typed).parse_digits(10) }
fn read_bottles(typed: Str) -> Bottles? { Bottles.of(try whole_number(typed)) }
fn read_width(typed: Str) -> LabelWidth? { LabelWidth.of(try whole_number(typed)) }

pub fn Settings.batch(self) -> Batch? {
  Batch {
    bottles: try read_bottles(@bottles),
    label_width: try read_width(@label_width),
    page_size: @page_size,
  }
}

pub fn Settings.bottles_refusal(self) -> Text? {
  if read_bottles(@bottles) is not none { return none }
  "Bottles must be a whole number from 1 to 200."
}

pub fn Settings.width_refusal(self) -> Text? {
  if read_width(@label_width) is not none { return none }
  "Label width must be a whole number of millimetres from 40 to 190."
}

expect Settings { bottles: " 1", label_width: "190" }.batch()
  == Batch { bottles: 1, label_width: 190, page_size: :a4 }

expect Settings { bottles: "200", label_width: "40" }.batch() is not none
