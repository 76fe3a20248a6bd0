// What a label says about its batch.
import json { Json }
import time { Date }
import unicode

// The strength and the volume are kept as they were typed, even if they're refused.
pub data Details is Json { strength: Text = "", volume: Text = "", bottled: Date? = none }

// One of a batch's bottles, counting from 1.
pub data Bottle { number: Int, out_of: Int }

// A strength, in tenths of a percent.
type Tenths = Int where 0 <= it <= 250

const longest_volume = 12

// Some phones' keypads have only a comma for the decimal point.
fn read_strength(typed: Str) -> Tenths? {
  entry = unicode.trim(typed).replace(",", ".")
  (whole, after_point) = entry.cut('.')
  match after_point else "" {
    "" => Tenths.of(try (try whole.parse_digits(10)).checked_mul(10))
    tenth if tenth.size == 1 => Tenths.of(try "{whole}{tenth}".parse_digits(10))
    else => none
  }
}

fn read_volume(typed: Str) -> Str? {
  volume = unicode.trim(typed)
  if volume.char_count() <= longest_volume { volume } else { none }
}

pub fn Details.strength_refusal(self) -> Text? {
  if unicode.trim(@strength).is_empty() or read_strength(@strength) is not none { return none }
  "Strength must be from 0 to 25, with one decimal place at most."
}

pub fn Details.volume_refusal(self) -> Text? {
  if read_volume(@volume) is not none { return none }
  "Volume can have up to {longest_volume} characters."
}

// The details in order, without any that's blank or refused.
pub fn Details.phrases(self, bottle: Bottle?) -> List<Text> {
  var phrases = List<Text>()
  if read_strength(@strength) is some(tenths) { phrases.push("{tenths / 10}.{tenths % 10}% ABV") }
  if read_volume(@volume) is some(volume) and not volume.is_empty() { phrases.push(volume) }
  if @bottled is some(date) {
    phrases.push("Bottled {date.day} {time.month_names[date.month - 1].first_bytes(3)} {date.year}")
  }

  if bottle is some(it) { phrases.push("No. {it.number} of {it.out_of}") }
  phrases
}
