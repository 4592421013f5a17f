import test_tabs { BoundingBox, BrowserTab, css, open_tab }
import ./reading { painted, runs_into }

with test_tabs

// A tag as it's drawn, with its number, and the vowel on a sign that it's about.
data Tag { text: Text, body: BoundingBox, number: BoundingBox, vowel: BoundingBox }

fn Tag.covers(self, box: BoundingBox) -> Bool { runs_into(@body, box) or runs_into(@number, box) }

fn preview(tab: BrowserTab, vowel: Char) -> List<Tag> {
  tab.hover("Call out {vowel}")
  texts = tab.texts(css(".tag"))
  (bodies, numbers) = (tab.bounding_boxes(css(".tag path")), tab.bounding_boxes(css(".tag circle")))
  strikers = painted(tab).filter(letter => letter.text == "{vowel}")
  expect texts.size == strikers.size
  List.filled_by(texts.size, n => Tag {
    text: texts[n],
    body: bodies[n],
    number: numbers[n],
    vowel: strikers[n].box,
  })
}

fn hidden_letters(tab: BrowserTab, tags: [Tag]) -> List<Text> {
  painted(tab)
    .filter(letter => tags.any(tag => tag.vowel != letter.box and tag.covers(letter.box)))
    .map(letter => letter.text)
}

test "the tags on street 12 hide none of its letters" {
  (width, height) = each((1280, 800), (390, 800))
  tab = open_tab("/#street-12")
  tab.resize(width, height)
  expect preview(tab, 'E').map(tag => tag.text) == ["1E", "2O", "3A"]
  for vowel in ['E', 'A', 'I', 'O', 'U'] {
    expect (vowel, hidden_letters(tab, preview(tab, vowel))) == (vowel, [])
  }
}
