// How long a line of the page's bold type is. It errs a little on the long side, since typefaces
// differ.
pub fn text_length(text: Str, type_size: Int) -> Int {
  var hundredths = 0
  for letter in text.chars { hundredths += letter_width(letter) }

  (type_size * hundredths).ceil_div(100)
}

fn letter_width(letter: Char) -> Int {
  match letter {
    ' ' | '.' | ',' | '\'' | '/' | 'i' | 'l' => 30
    'f' | 'r' | 't' | '(' | ')' => 40
    'm' | 'w' | 'M' | 'W' | '↓' | '←' | '→' => 100
    'A'..='Z' => 75
    else => 62
  }
}

expect text_length("Bore 1 in", 100) == 453
