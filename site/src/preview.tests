import test_tabs { BoundingBox, BrowserTab, css, open_tab }
import ./reading { is_inside, painted, runs_into }
import ./samples { street_of }
import ./street { vowels }
import ./town

with test_tabs

// A tag as it's drawn, with its number, and the vowel on a sign that it's about.
data Tag { text: Text, body: BoundingBox, number: BoundingBox, vowel: BoundingBox }

fn Tag.covers(self, box: BoundingBox) -> Bool { runs_into(@body, box) or runs_into(@number, box) }

fn preview(tab: BrowserTab, vowel: Char) -> List<Tag> {
  tab.hover("Call out {vowel}")
  texts = tab.texts(css(".tag"))
  (bodies, numbers) = (tab.bounding_boxes(css(".tag path")), tab.bounding_boxes(css(".tag circle")))
  strikers = painted(tab).filter(letter => letter.text == "{vowel}")
  expect texts.size == strikers.size
  List.filled_by(texts.size, n => Tag {
    text: texts[n],
    body: bodies[n],
    number: numbers[n],
    vowel: strikers[n].box,
  })
}

fn hidden_letters(tab: BrowserTab, tags: [Tag]) -> List<Text> {
  painted(tab)
    .filter(letter => tags.any(tag => tag.vowel != letter.box and tag.covers(letter.box)))
    .map(letter => letter.text)
}

test "the tags on street 12 hide none of its letters" {
  (width, height) = each((1280, 800), (390, 800))
  tab = open_tab("/#street-12")
  tab.resize(width, height)
  expect preview(tab, 'E').map(tag => tag.text) == ["1E", "2O", "3A"]
  for vowel in ['E', 'A', 'I', 'O', 'U'] {
    expect (vowel, hidden_letters(tab, preview(tab, vowel))) == (vowel, [])
  }
}

// How far a tag is above or below a box, or none if its point is off to one side.
fn Tag.distance_to(self, box: BoundingBox) -> F64? {
  if not (box.x < @body.x + @body.width / 2.0 < box.x + box.width) { return none }
  max(box.y - (@body.y + @body.height), @body.y - (box.y + box.height))
}

fn expect_clear_tags(tab: BrowserTab, vowel: Char) {
  tags = preview(tab, vowel)
  expect hidden_letters(tab, tags) == []

  (letters, picture) = (painted(tab), tab.bounding_box(css(".scene")))
  for index, tag in tags {
    expect is_inside(tag.body, picture) and is_inside(tag.number, picture)
    expect not tags[..index].any(other => other.covers(tag.body) or other.covers(tag.number))

    // It all but touches its own vowel, and no other letter that's in line with it is as near.
    gap = tag.distance_to(tag.vowel) else panic("{tag.text} isn't in line with its vowel")
    expect gap < tag.vowel.height / 4.0
    for letter in letters {
      if letter.box != tag.vowel and tag.distance_to(letter.box) is some(other) {
        expect gap < other
      }
    }
  }
}

test "in town, every tag is in view beside its vowel, and hides no letter or other tag" {
  set_time_limit(180s)
  (width, height) = each((1280, 800), (390, 800))
  tab = open_tab("/")
  tab.resize(width, height)
  for index, street in town.streets {
    tab.visit("/#street-{index + 1}")
    for vowel in vowels.filter(vowel => street.garbled.contains("{vowel}")) {
      expect_clear_tags(tab, vowel)
    }
  }
}

test "the same goes for signs of any size, however their vowels crowd together" {
  set_time_limit(180s)
  (width, height) = each((1280, 800), (390, 800), (844, 390))
  tab = open_tab("/")
  tab.resize(width, height)
  streets: List<List<Text>> = [
    ["A", "OO", "O O", "WOW WOW"],
    ["AOOOOOOOOOOOOOOOOOOO", "OOOOOOOOO OOOOOOOOOO", "OXOXOXOXOXOXOXOXOXOX", "OOOOO"],
    ["AЖЖЖЖЖЖЖЖЖЖЖЖЖЖЖЖЖЖO", "OЖЖЖЖЖЖЖЖЖЖЖЖЖЖЖЖЖЖO", "O'O'O.O É🎂OÉO", "O ÉÉOÉÉÉÉÉÉÉOÉÉÉÉÉÉÉ"],
  ]
  for wording in streets {
    tab.visit(street_of(wording, 'O'))
    expect tab.texts(css("h2")) == ["A friend’s street"]
    expect_clear_tags(tab, 'O')
    tab.hover(css("#score"))
  }
}
