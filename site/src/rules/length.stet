// Every length is a whole number of ticks. A tick is 1/320 mm, which divides both 0.1 mm and
// 1/64 inch, so changing units never changes a joint.
import json { Json }

pub const mm = 320
pub const inch = 8128

// `finest` is the least difference that's shown, and `step` is what a drag snaps to.
pub table Units | label: Str    | symbol: Str | whole: Int | finest: Int | step: Int {
  inches        | "Inches"      | "in"        | inch       | inch / 64   | inch / 8
  millimeters   | "Millimeters" | "mm"        | mm         | mm / 10     | mm
}

pub Units is Json

pub fn round_down(length: Int, step: Int) -> Int {
  require step > 0
  claim length - step < result <= length

  length - length.floor_mod(step)
}

pub fn round_up(length: Int, step: Int) -> Int { -round_down(-length, step) }
pub fn round_nearest(length: Int, step: Int) -> Int { round_down(length + step / 2, step) }

pub fn to_mm(length: Int) -> F64 { F64(length) / F64(mm) }

// Writes a length as a framer would, such as "7 3/8" or "187.5".
pub fn Units.number(self, length: Int) -> Text {
  count = round_nearest(length.abs(), @finest) / @finest
  sign = if length < 0 and count > 0 { "−" } else { "" }
  match self {
    :inches => "{sign}{mixed_fraction(count)}"
    :millimeters if count % 10 == 0 => "{sign}{count / 10}"
    :millimeters => "{sign}{count / 10}.{count % 10}"
  }
}

pub fn Units.show(self, length: Int) -> Text { "{@number(length)} {@symbol}" }

// Rounds down to what can be shown, so that the wood that's left is never overstated.
pub fn Units.at_most(self, length: Int) -> Int { round_down(length, @finest) }

fn mixed_fraction(sixty_fourths: Int) -> Text {
  whole = sixty_fourths / 64
  var top = sixty_fourths % 64, bottom = 64
  if top == 0 { return "{whole}" }
  while top % 2 == 0 { (top, bottom) = (top / 2, bottom / 2) }
  if whole == 0 { "{top}/{bottom}" } else { "{whole} {top}/{bottom}" }
}

// Reads "7.5", "7 1/2", "7-1/2", "7½" or "1/2". An ending of mm, cm, in or " overrides these units.
pub fn Units.read(self, typed: Str) -> Int? {
  text = in_ascii(typed).trim().lower_ascii()
  if text.strip_suffix("mm") is some(number) { return read_number(number, mm) }
  if text.strip_suffix("cm") is some(number) { return read_number(number, 10 * mm) }
  if text.strip_suffix("in") is some(number) { return read_number(number, inch) }
  if text.strip_suffix("\"") is some(number) { return read_number(number, inch) }
  read_number(text, @whole)
}

// What a phone or a word processor makes of a size. Each fraction gets a space on both sides, so
// that it can't run into a digit.
const respellings: List<(Text, Text)> = [
  ("½", " 1/2 "), ("¼", " 1/4 "), ("¾", " 3/4 "),
  ("⅛", " 1/8 "), ("⅜", " 3/8 "), ("⅝", " 5/8 "), ("⅞", " 7/8 "),
  ("”", "\""), ("“", "\""), ("\u{2033}", "\""), ("\u{a0}", " "),
]

fn in_ascii(typed: Str) -> Text {
  var text: Text = typed
  for (fancy, plain) in respellings { text = text.replace(fancy, plain) }

  text
}

fn read_number(text: Str, unit: Int) -> Int? {
  if text.starts_with("-") { return none }
  if not text.has('/') { return read_decimal(text.trim(), unit) }

  spaced = text.replace("-", " ")
  match spaced.words().list() {
    [fraction] => read_fraction(fraction, unit)
    [whole, fraction] => (try read_digits(whole)) * unit + (try read_fraction(fraction, unit))
    else => none
  }
}

// "71/2" is refused, because it's far more likely a slip for "7 1/2" than a way to write 35.5.
fn read_fraction(text: Str, unit: Int) -> Int? {
  (before, after) = text.cut('/')
  (top, bottom) = (try read_digits(before), try read_digits(try after))
  if top >= bottom { return none }
  (top * unit + bottom / 2) / bottom
}

fn read_decimal(text: Str, unit: Int) -> Int? {
  dotted = text.replace(",", ".")
  (whole, after) = dotted.cut('.')
  places = after else ""
  digits = try read_digits("{whole}{places}")
  scale = 10.pow(places.size)
  (digits * unit + scale / 2) / scale
}

// Twelve digits are few enough that no sum above can overflow.
fn read_digits(text: Str) -> Int? {
  if text.size > 12 { return none }
  text.parse_digits(10)
}
