// The colors of the characters that pictures are drawn with, and the pixel that each one draws.

pub type Palette {
  // These are the colors that are fixed so far, each spelled as it was first given.
  pub readonly colors: Map<u8, Text>,
  // For each character that has been drawn, this is the first that was drawn in its color.
  pixels: Map<u8, u8>,
}
  // Once a character has a color or a pixel, nothing can give it a different one.
  claim every method {
    every symbol, color in old @colors { @colors.get(symbol) == color }
  }

  claim every method {
    every symbol, pixel in old @pixels { @pixels.get(symbol) == pixel }
  }

  // A pixel has its character's color, and characters of one color draw the same pixel.
  claim every symbol, pixel in @pixels { look_alike(@colors, symbol, pixel) }
  claim every symbol, pixel in @pixels {
    every other, its_pixel in @pixels {
      if look_alike(@colors, symbol, other) { pixel == its_pixel }
    }
  }

spec fn look_alike(colors: Map<u8, Text>, one: u8, other: u8) -> Bool {
  colors.has(one) and colors.has(other) and rgb(colors[one]) == rgb(colors[other])
}

pub fn Palette.new() -> Palette { Palette { colors: Map(), pixels: Map() } }

// Returns false if the character already has a different color.
pub fn Palette.define(edit self, symbol: u8, color: Str) -> Bool {
  claim @colors.get(symbol) is some(fixed) and result == (rgb(fixed) == rgb(color))
  claim if not (old @colors).has(symbol) { result }

  rgb(@colors.get_or_insert(symbol, color)) == rgb(color)
}

// Returns the pixel that a character draws, or none if it has no color. This fixes its color.
pub fn Palette.draw(edit self, symbol: u8) -> u8? {
  claim (result is none) == (not (old @colors).has(symbol) and symbol is not '.' | '#')
  claim result == @pixels.get(symbol)

  if @pixels.get(symbol) is some(pixel) { return pixel }
  if not @colors.has(symbol) { @colors[symbol] = try default_color(symbol) }
  color = rgb(@colors[symbol])
  pixel = @pixels.values().first_where(earlier => rgb(@colors[earlier]) == color) else symbol
  @pixels[symbol] = pixel
  pixel
}

table default_color(symbol: u8) -> Str? {
  '.'  => "#ffffff"
  '#'  => "#000000"
  else => none
}

// A color's six digits, which are the same however it's spelled.
fn rgb(color: Str) -> List<u8> {
  digits = color.trim_prefix("#").bytes.lower_ascii()
  if digits.size == 3 { digits.flat_map(digit => [digit, digit]) } else { digits }
}
