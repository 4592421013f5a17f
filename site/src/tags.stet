// Where a preview's tags go, so that they hide neither the signs' letters nor each other.
import ./layout { Layout }
import ./lettering { Spot, line_height }
import ./street { Vowel }

// A tag and its number take up this much across, as preview.stet draws them.
const tag_width = 58.0

// A small sign's tags stay large enough to read, and a large one's stay in the picture.
const min_scale = 0.7
const max_scale = 1.0

// `at` is its vowel's position among the letters, and `point` is the tip that it points with.
pub data Tag { at: Int, point: Spot, is_below: Bool }

// A tag for each copy of `vowel`, in reading order. Each stands just outside its vowel's line, on
// the side that has no other line, and shrinks if the next tag is too close.
pub fn tags_for(vowel: Vowel, letters: [Char], layout: Layout) -> List<Tag> {
  var tags = List<Tag>()
  for lot in layout.lots {
    vacancies = lot.glyphs.filter(glyph => letters[glyph.at] == vowel)
    for glyph in vacancies {
      spot = glyph.spot
      var scale = spot.scale.clamp(min_scale, max_scale)
      for other in vacancies {
        if other.at != glyph.at and other.spot.y == spot.y {
          scale = min(scale, (other.spot.x - spot.x).abs() / tag_width)
        }
      }

      is_below = spot.y > lot.glyphs[0].spot.y
      reach = line_height / 2.0 * spot.scale
      y = if is_below { spot.y + reach } else { spot.y - reach }
      tags.push(Tag { at: glyph.at, point: Spot { x: spot.x, y, scale }, is_below })
    }
  }

  tags
}
