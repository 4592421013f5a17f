// Quotes signs with just what's painted, and in the order that it's painted. Left to itself, a
// browser would turn some digits and punctuation round.
import ./ink { inked }

// Draw one with `Quoted`. Its `text` is for a label, which has no order to keep.
pub type Quote { pub readonly text: Text }

pub fn Quote.new(signs: [Text]) -> Quote {
  Quote { text: signs.map(sign => inked(sign)).join(" · ") }
}

pub view Quoted(quote: Quote) { <span class="as-painted">{quote.text}</span> }

// For a sentence that has tidied signs in it already.
pub view InPaintedOrder(children: view()) { <span class="as-painted">children()</span> }
