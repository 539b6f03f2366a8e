// The colors of the characters that pictures are drawn with.

// It has the colors that are fixed so far, each spelled as it was first given.
pub type Palette { pub readonly colors: Map<u8, Text> }
  // Once a character has a color, nothing can give it a different one.
  claim every method {
    every symbol, color in old @colors { @colors.get(symbol) == color }
  }

pub fn Palette.new() -> Palette { Palette { colors: Map() } }

// Returns false if the character already has a different color.
pub fn Palette.define(edit self, symbol: u8, color: Str) -> Bool {
  claim @colors.get(symbol) is some(fixed) and result == (rgb(fixed) == rgb(color))
  claim if not (old @colors).has(symbol) { result }

  rgb(@colors.get_or_insert(symbol, color)) == rgb(color)
}

// Returns the pixel that a character draws, or none if it has no color. This fixes its color.
pub fn Palette.draw(edit self, symbol: u8) -> u8? {
  claim (result is none) == (not (old @colors).has(symbol) and symbol is not '.' | '#')
  claim if result is not none { @colors.has(symbol) }

  if not @colors.has(symbol) { @colors[symbol] = try default_color(symbol) }
  symbol
}

table default_color(symbol: u8) -> Str? {
  '.'  => "#ffffff"
  '#'  => "#000000"
  else => none
}

// A color's six digits, which are the same however it's spelled.
fn rgb(color: Str) -> List<u8> {
  digits = color.trim_prefix("#").bytes.lower_ascii()
  if digits.size == 3 { digits.flat_map(digit => [digit, digit]) } else { digits }
}
