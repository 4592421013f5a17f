// Where everything stands in the drawing.
import ./lettering { Glyph, Spot, is_in_reading_order, is_on_the_board, reads_before, set_sign }
import ./spelling { signs_of }
import ./wording { max_sign_length, max_signs, problem_with }

pub const lot_width = 300.0
pub const lot_height = 312.0
const sign_middle = 60.0
const road_height = 150.0
const picket_gap = 84.0

// A shop's lot, whose corner is at the top left of its sign's wall.
pub data Lot { key number: Int, x: F64, y: F64, glyphs: List<Glyph> }

pub data Layout { width: F64, height: F64, is_narrow: Bool, lots: List<Lot>, pickets: Int }

// On a narrow screen the shops have no upper floor, and stand two to a row.
pub fn Layout.new(letters: [Char], pickets: Int, is_narrow: Bool) -> Layout {
  // The nth shop has the nth sign.
  claim result.lots.size == signs_of(letters).size
  claim every n, lot in result.lots { lot.number == n and lot.has_sign(signs_of(letters)[n]) }

  // Each shop is wholly to the right of the one before, or wholly below it, and reads in order.
  claim if result.lots.size <= max_signs {
    (every n in 1..result.lots.size { result.lots[n - 1].stands_before(result.lots[n]) })
      and (every lot in result.lots { lot.reads_in_order() })
  }

  signs = signs_of(letters)
  var lots = List<Lot>(), first_letter = 0
  for number, sign in signs {
    invariant lots.size == number
    invariant if signs.size <= max_signs {
      every n, lot in lots {
        lot.is_at(corner_of(n, signs.size, is_narrow)) and lot.reads_in_order()
      }
    }

    lots.push(Lot(number, corner_of(number, signs.size, is_narrow), sign, first_letter))
    first_letter += sign.char_count() + 1
  }

  prove every n in 1..lots.size {
    if lots.size <= max_signs { lots[n - 1].stands_before(lots[n]) }
  } by {
    corners_are_in_order(lots[n - 1], lots[n], n, lots.size, is_narrow)
  }

  rows = signs.size.ceil_div(columns_of(signs.size, is_narrow))
  height = F64(rows) * (headroom(is_narrow) + lot_height) + road_height
  Layout { width: width_of(signs.size, is_narrow), height, is_narrow, lots, pickets }
}

// The layout's claims are about up to four signs of 20 glyphs, and accepted wording never has more.
pub proof fn accepted_wording_is_covered(letters: [Char], pickets: Int, is_narrow: Bool) {
  require problem_with(signs_of(letters)) is none

  spec lots = Layout(letters, pickets, is_narrow).lots
  claim lots.size <= max_signs and every lot in lots { lot.glyphs.size <= max_sign_length }
}

spec fn Lot.has_sign(self, sign: Str) -> Bool {
  @glyphs.map(glyph => glyph.text) == set_sign(sign).map(glyph => glyph.text)
}

spec fn Lot.is_at(self, corner: (F64, F64)) -> Bool { @x == corner.0 and @y == corner.1 }

spec fn Lot.stands_before(self, next: Lot) -> Bool { comes_before((@x, @y), (next.x, next.y)) }

spec fn comes_before(corner: (F64, F64), next: (F64, F64)) -> Bool {
  (corner.1 == next.1 and corner.0 + lot_width <= next.0) or corner.1 + lot_height <= next.1
}

// Unless the sign is too long, its glyphs are in reading order, and all in the lot.
spec fn Lot.reads_in_order(self) -> Bool {
  if @glyphs.size <= max_sign_length {
    is_in_reading_order(@glyphs, 1.0) and every glyph in @glyphs {
      @x < glyph.spot.x < @x + lot_width and @y < glyph.spot.y < @y + lot_height
    }
  }
}

fn columns_of(shops: Int, is_narrow: Bool) -> Int {
  if is_narrow { 2 } else { shops }
}

fn width_of(shops: Int, is_narrow: Bool) -> F64 {
  if is_narrow { 610.0 } else { max(F64(shops) * lot_width + 40.0, 1040.0) }
}

fn headroom(is_narrow: Bool) -> F64 {
  if is_narrow { 30.0 } else { 165.0 }
}

fn corner_of(number: Int, shops: Int, is_narrow: Bool) -> (F64, F64) {
  claim if 0 <= number < shops <= max_signs { is_in_view(result) }

  columns = columns_of(shops, is_narrow)
  (row, column) = (number / columns, number % columns)
  row_width = F64(min(columns, shops - row * columns)) * lot_width
  x = (width_of(shops, is_narrow) - row_width) / 2.0 + F64(column) * lot_width
  (x, headroom(is_narrow) + F64(row) * (headroom(is_narrow) + lot_height))
}

// This is loose, and only bounds the rounding when a glyph is moved to its lot.
spec fn is_in_view(corner: (F64, F64)) -> Bool {
  corner.0.abs() <= 5000.0 and corner.1.abs() <= 5000.0
}

fn Lot.new(number: Int, corner: (F64, F64), sign: Str, first_letter: Int) -> Lot {
  claim result.number == number and result.has_sign(sign)
  claim if is_in_view(corner) { result.is_at(corner) and result.reads_in_order() }

  (x, y) = corner
  (lettered, right, down) = (set_sign(sign), x + lot_width / 2.0, y + sign_middle)
  glyphs = lettered.map(glyph => moved(glyph, first_letter, right, down))
  prove every n in 1..glyphs.size {
    if is_in_view(corner) and glyphs.size <= max_sign_length {
      reads_before(glyphs[n - 1].spot, glyphs[n].spot, 1.0)
    }
  } by {
    moving_keeps_the_order(lettered[n - 1].spot, lettered[n].spot, right, down)
  }

  Lot { number, x, y, glyphs }
}

fn moved(glyph: Glyph, letters: Int, right: F64, down: F64) -> Glyph {
  Glyph { ..glyph, at: glyph.at + letters, spot: shifted(glyph.spot, right, down) }
}

fn shifted(spot: Spot, right: F64, down: F64) -> Spot {
  Spot { ..spot, x: spot.x + right, y: spot.y + down }
}

// Where to cut the picture so that the upper floors are left out, but not a preview's tags.
pub fn Layout.above_signs(self) -> F64 { @lots[0].y - 30.0 }

pub fn Layout.curb(self) -> F64 { @height - road_height }

pub fn Layout.glyphs(self) -> List<Glyph> { @lots.flat_map(lot => lot.glyphs) }

// Place 0 is the front of the line. Strikers take the places past the last picket, and squeeze up
// so that all of them stay in the picture.
pub fn Layout.place_in_line(self, place: F64, strikers: Int = 0) -> Spot {
  last = F64(@pickets - 1)
  front = max((@width - last * picket_gap) / 2.0, if @is_narrow { 120.0 } else { 400.0 })
  room = @width - front - 30.0
  gap = min(picket_gap, room / (last + 1.0))
  striker_gap = min(gap, (room - last * gap) / F64(max(strikers, 1)))
  x = front + min(place, last) * gap + max(place - last, 0.0) * striker_gap
  Spot { x, y: @height - 56.0, scale: 1.0 }
}

proof fn moving_keeps_the_order(one: Spot, next: Spot, right: F64, down: F64) {
  claim if is_on_the_board(one)
      and is_on_the_board(next)
      and reads_before(one, next, 2.0)
      and right.abs() <= 6000.0
      and down.abs() <= 6000.0 {
    reads_before(shifted(one, right, down), shifted(next, right, down), 1.0)
  }
}

proof fn corners_are_in_order(one: Lot, next: Lot, number: Int, shops: Int, is_narrow: Bool) {
  claim if 1 <= number < shops <= max_signs
      and one.is_at(corner_of(number - 1, shops, is_narrow))
      and next.is_at(corner_of(number, shops, is_narrow)) {
    one.stands_before(next)
  }

  // There are few enough neighbors to work each pair out.
  prove is_next_corner(1, 2, is_narrow) by { cases is_narrow }
  prove is_next_corner(1, 3, is_narrow) and is_next_corner(2, 3, is_narrow) by { cases is_narrow }
  prove is_next_corner(1, 4, is_narrow) and is_next_corner(2, 4, is_narrow) by { cases is_narrow }
  prove is_next_corner(3, 4, is_narrow) by { cases is_narrow }
}

spec fn is_next_corner(number: Int, shops: Int, is_narrow: Bool) -> Bool {
  1 <= number < shops <= max_signs
    and comes_before(corner_of(number - 1, shops, is_narrow), corner_of(number, shops, is_narrow))
}
