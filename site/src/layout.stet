// Where everything stands in the drawing.
import ./lettering { Glyph, Spot, set_sign }
import ./wording { signs_of }

pub const lot_width = 300.0
pub const lot_height = 312.0
const sign_middle = 60.0
const road_height = 150.0
const picket_gap = 84.0

// A shop's lot, whose corner is at the top left of its sign's wall.
pub data Lot { key number: Int, x: F64, y: F64, glyphs: List<Glyph> }

pub data Layout { width: F64, height: F64, is_narrow: Bool, lots: List<Lot>, pickets: Int }

// On a narrow screen the shops have no upper floor, and stand two to a row.
pub fn Layout.new(letters: [Char], pickets: Int, is_narrow: Bool) -> Layout {
  signs = signs_of(letters)
  columns = if is_narrow { 2 } else { signs.size }
  width = if is_narrow { 610.0 } else { max(F64(columns) * lot_width + 40.0, 1040.0) }
  headroom = if is_narrow { 30.0 } else { 165.0 }

  var lots = List<Lot>(), first_letter = 0
  for number, sign in signs {
    (row, column) = (number / columns, number % columns)
    row_width = F64(min(columns, signs.size - row * columns)) * lot_width
    x = (width - row_width) / 2.0 + F64(column) * lot_width
    y = headroom + F64(row) * (headroom + lot_height)
    glyphs =
      set_sign(sign).map(glyph => moved(glyph, first_letter, x + lot_width / 2.0, y + sign_middle))
    lots.push(Lot { number, x, y, glyphs })
    first_letter += sign.char_count() + 1
  }

  height = F64(signs.size.ceil_div(columns)) * (headroom + lot_height) + road_height
  Layout { width, height, is_narrow, lots, pickets }
}

fn moved(glyph: Glyph, letters: Int, right: F64, down: F64) -> Glyph {
  spot = Spot { ..glyph.spot, x: glyph.spot.x + right, y: glyph.spot.y + down }
  Glyph { ..glyph, at: glyph.at + letters, spot }
}

// Where to cut the picture so that the upper floors are left out.
pub fn Layout.above_signs(self) -> F64 { @lots[0].y - 24.0 }

pub fn Layout.curb(self) -> F64 { @height - road_height }

pub fn Layout.glyphs(self) -> List<Glyph> { @lots.flat_map(lot => lot.glyphs) }

// Place 0 is the front of the line. Strikers take the places past the last picket, and squeeze up
// so that all of them stay in the picture.
pub fn Layout.place_in_line(self, place: F64, strikers: Int = 0) -> Spot {
  last = F64(@pickets - 1)
  front = max((@width - last * picket_gap) / 2.0, if @is_narrow { 120.0 } else { 400.0 })
  room = @width - front - 30.0
  gap = min(picket_gap, room / (last + 1.0))
  striker_gap = min(gap, (room - last * gap) / F64(max(strikers, 1)))
  x = front + min(place, last) * gap + max(place - last, 0.0) * striker_gap
  Spot { x, y: @height - 56.0, scale: 1.0 }
}
