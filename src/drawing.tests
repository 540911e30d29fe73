// The drawing of who trained whom. It measures its names, so these scenes run in Chromium.
import random
import test_tabs { BoundingBox, BrowserTab, css, wait }
import server/scenarios
import ./lab { colleague, february, Lab, new_lab, since }
import ./main { play }

test "the drawing has a line for each teacher's counted hours, and follows a strike"
    with scenarios, test_tabs {
  play(() => {
    lab = new_lab()
    landmarks = lab.three_generations(colleague("Di"))
    tab = lab.bo.client.open_tab("/rigs/{lab.rig_id}")
    expect tab.texts(css(".person .name")) == ["Ann", "Bo", "Cy", "Di"]
    expect tab.texts(css(".person .caption")) == [
      "Founder since Feb 1, 2027",
      "Qualified since Feb 4, 2027",
      "Qualified since Feb 11, 2027",
      "2 h 30 min of 10 h",
    ]
    expect tab.texts(css(".stream text")) == ["10 h", "7 h", "3 h", "2 h 30 min"]
    for line in [
      "Ann trained Bo for 10 h",
      "Bo trained Cy for 7 h",
      "Ann trained Cy for 3 h",
      "Cy trained Di for 2 h 30 min",
    ] {
      expect tab.count(css(".stream[aria-label='{line}']")) == 1
    }

    expect tab.attribute(css(".person .progress"), "width") == "41"  // a quarter of the track

    lab.strike(landmarks.bos_first)
    wait(5s)
    expect tab.texts(css(".person .caption"))
      == ["Founder since Feb 1, 2027", "Qualified since Feb 13, 2027", "3 h of 10 h"]
    expect tab.texts(css(".stream text")) == ["10 h", "3 h"]
  })
}

test "pointing at someone in the drawing fades those who aren't in their line"
    with scenarios, test_tabs {
  play(() => {
    lab = new_lab()
    _ = (lab.train(lab.bo, lab.ann, 2, 600), lab.train(lab.cy, lab.ann, 2, 60))
    tab = lab.bo.client.open_tab("/rigs/{lab.rig_id}")
    tab.hover(css(".person.qualified"))
    expect tab.texts(css(".faded text")) == ["1 h", "Cy", "1 h of 10 h"]
  })
}

// ## Fitting the window

// Ann trains twenty people, and one of them, Bo, trains nine more. Returns Bo's entry too.
fn crowded_lab() -> (Lab, Text) {
  lab = new_lab()
  id = lab.train(lab.bo, lab.ann, 2, 600)
  _ = lab.train(lab.cy, lab.ann, 2, 600)
  for n in 0..27 {
    _ = lab.train(colleague("Operator{n}"), if n < 18 { lab.ann } else { lab.bo }, 5, 600)
  }

  (lab, id)
}

fn frame_of(tab: BrowserTab) -> BoundingBox { tab.bounding_box(css(".lineage")) }

fn cards_of(tab: BrowserTab) -> List<BoundingBox> { tab.bounding_boxes(css(".person .box")) }

fn is_inside(card: BoundingBox, frame: BoundingBox) -> Bool {
  frame.x <= card.x <= frame.x + frame.width - card.width
    and frame.y <= card.y <= frame.y + frame.height - card.height
}

test "the drawing of two people is at full size, in a frame that's no taller than it needs"
    with scenarios, test_tabs {
  set_time_limit(2m)
  play(() => {
    lab = new_lab()
    _ = lab.train(lab.bo, lab.ann, 2, 600)
    tab = lab.head.open_tab("/rigs/{lab.rig_id}?show=log")
    expect frame_of(tab).height == 266.0
    expect cards_of(tab).map(card => (card.width, card.height)) == [(188.0, 64.0), (188.0, 64.0)]
  })
}

test "thirty operators fit between the window's bars, on a rig's page and in a strike's preview"
    with scenarios, test_tabs {
  set_time_limit(2m)
  play(() => {
    (lab, id) = crowded_lab()
    for address in ["/rigs/{lab.rig_id}", "/entries/{id}"] {
      tab = lab.ann.client.open_tab(address)
      for (width, height) in [(1280, 800), (390, 800), (800, 280)] {
        tab.resize(width, height)
        (frame, cards) = (frame_of(tab), cards_of(tab))
        expect frame.height <= F64(height) - tab.bounding_box(css(".shell > header")).height
        expect cards.size == 30 and cards.all(card => is_inside(card, frame))
      }

      tab.close()
    }
  })
}

test "each of thirty operators can be brought into the frame at full size"
    with scenarios, test_tabs {
  set_time_limit(2m)
  play(() => {
    (lab, _) = crowded_lab()
    tab = lab.ann.client.open_tab("/rigs/{lab.rig_id}")
    tab.set_reduced_motion(true)
    for _ in 0..2 { tab.click("Zoom in") }

    // This pans to the top, and then down to the bottom.
    var seen = Set<Int>()
    for key in List.filled(25, "up") + List.filled(45, "down") {
      tab.press_in(css(".zoomable-frame"), key)
      frame = frame_of(tab)
      for at, card in cards_of(tab) {
        if card.width >= 188.0 and is_inside(card, frame) { seen.add(at) }
      }
    }

    expect seen.size == 30

    // In a very short window, it takes more than the usual eight times.
    tab.resize(800, 280)
    while tab.is_enabled("Zoom in") { tab.click("Zoom in") }
    expect cards_of(tab).all(card => card.width >= 188.0)
  })
}

// ## Long names

fn are_apart(a: BoundingBox, b: BoundingBox) -> Bool {
  a.x + a.width <= b.x or b.x + b.width <= a.x or a.y + a.height <= b.y or b.y + b.height <= a.y
}

// Each of these names is whole, inside its own card and clear of its caption.
fn expect_whole_names(tab: BrowserTab, names: [Text]) {
  expect tab.texts(css(".person .name")).sorted() == names.sorted()
  (cards, captions) = (cards_of(tab), tab.bounding_boxes(css(".person .name + .caption")))
  for at, name in tab.bounding_boxes(css(".person .name")) {
    expect is_inside(name, cards[at]) and is_inside(captions[at], cards[at])
    expect name.y + name.height <= captions[at].y + captions[at].height / 4.0
    expect cards[..at].all(other => are_apart(other, cards[at]))
  }
}

test "long names are whole and inside their cards, on a rig's page and in a strike's preview"
    with scenarios, test_tabs {
  set_time_limit(2m)
  play(() => {
    (lab, roy, beauchamp, founder) = (new_lab(), colleague("Di"), colleague("Ed"), colleague("Flo"))
    names: List<Text> = [
      "Marie-Ève Thériault-Roy",
      "Marie-Ève Thériault-Beauchamp",
      "Mohammed Abdelrahman",
      "W".repeat(100),
    ]
    for at, person in [roy, beauchamp, founder, lab.cy] {
      lab.rename(person, person.name(), names[at])
    }

    lab.set_founder(founder, february(1))
    id = lab.train(lab.bo, lab.ann, 2, 600)
    _ = (lab.train(roy, lab.ann, 2, 600), lab.train(beauchamp, lab.ann, 2, 600))
    _ = lab.train(lab.cy, lab.bo, 5, 600)

    for address in ["/rigs/{lab.rig_id}", "/entries/{id}"] {
      for width in [1280, 390] {
        tab = lab.head.open_tab(address)
        tab.set_reduced_motion(true)
        tab.resize(width, 800)
        expect_whole_names(tab, names + ["Ann", "Bo"])
        frame = frame_of(tab)
        expect frame.height <= 800.0 and not tab.overflows_horizontally(css("html"))
        expect cards_of(tab).all(card => is_inside(card, frame))

        while tab.is_enabled("Zoom in") { tab.click("Zoom in") }
        expect cards_of(tab).all(card => card.width >= 188.0)
        expect_whole_names(tab, names + ["Ann", "Bo"])
        tab.close()
      }
    }
  })
}

// Narrow and wide letters, places to break, both directions, and runs that are one grapheme.
const fragments: List<Text> = [
  "i",
  "W",
  "Roy ",
  "Ève-",
  "a   ",
  "Ǆ",
  "‱",
  "﷽",
  "王",
  "ᙱ",
  "محمد ",
  "שרה Roy ",
  "😀",
  "😀\u{200d}",
  "\u{1100}",
  "e\u{301}",
]

test "any name is whole and inside its card, whatever else the card has" (seed: u64)
    with scenarios, test_tabs {
  set_time_limit(5m)
  play(() => {
    (lab, di) = (new_lab(), colleague("Di"))
    _ = lab.three_generations(di)
    _ = lab.suspend(lab.cy, since(20, :refresher(4)))

    // The page stays open, so it has to follow each renaming.
    tab = lab.head.open_tab("/rigs/{lab.rig_id}")
    var rng = random.new(seed), order = copy fragments
    rng.shuffle(edit order)
    for four in order.chunks(4) {
      var names = List<Text>()
      for at, person in [lab.ann, lab.bo, lab.cy, di] {
        times = 1 + rng.below(99 / four[at].char_count())
        name = "{four[at].repeat(times)}{at}"
        lab.rename(person, person.name(), name)
        names.push(name.words().list().join(" "))
      }

      wait(3s)
      expect_whole_names(tab, names)
    }
  })
}
