// Quotes signs with just what's painted, and in the order that it's painted. Left to itself, a
// browser would turn some digits and punctuation round.
import ./ink { inked }

pub view Quote(signs: [Text]) { <InPaintedOrder>{quoted(signs)}</InPaintedOrder> }

// For a sentence that has tidied signs in it already.
pub view InPaintedOrder(children: view()) { <span class="as-painted">children()</span> }

// For a label, which isn't drawn, and so has no order to keep.
pub fn quoted(signs: [Text]) -> Text { signs.map(sign => inked(sign)).join(" · ") }
