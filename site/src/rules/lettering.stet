// The room that a line of the page's bold type takes, which is reckoned in two ways. Both decide
// what prints, so changing a number in either changes some sheets.
//
// - Its allowance gives every letter the same generous width. That sizes a wrap's captions and
//   keeps them apart, and a depth's sheets are kept by it.
// - Its ink gives each letter its own width. That's for where the allowance would lose too much: it
//   says whether a note is cropped, and whether an overlay's figure is clear.

// Either way, a line is 4/3 of its type's size in height.
pub fn line_height(type_size: Int) -> Int { (type_size * 4).ceil_div(3) }

// 17 letters are allowed 10 times the type's size.
pub fn allowed_length(text: Str, type_size: Int) -> Int {
  (type_size * allowed_letters(text) * 10).ceil_div(17)
}

// The largest type whose allowance is within this room.
pub fn largest_type_allowed(text: Str, length: Int, height: Int) -> Int {
  min(height * 3 / 4, length * 17 / (10 * allowed_letters(text)))
}

// An m counts twice, or "Bore 6 mm" would overrun its room.
fn allowed_letters(text: Str) -> Int { text.char_count() + text.bytes.count(it => it == 'm') }

// This errs a little on the long side, since typefaces differ.
pub fn inked_length(text: Str, type_size: Int) -> Int {
  var hundredths = 0
  for letter in text.chars { hundredths += inked_width(letter) }

  (type_size * hundredths).ceil_div(100)
}

fn inked_width(letter: Char) -> Int {
  match letter {
    ' ' | '.' | ',' | '\'' | '/' | 'i' | 'l' => 30
    'f' | 'r' | 't' | '(' | ')' => 40
    'm' | 'w' | 'M' | 'W' | '↓' | '←' | '→' => 100
    'A'..='Z' => 75
    else => 62
  }
}

expect allowed_length("Bore 1 in", 100) == 530
expect inked_length("Bore 1 in", 100) == 453
