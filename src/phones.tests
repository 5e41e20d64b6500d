// Large totals on narrow screens. These measure the page, so they run in Chromium.
import test_tabs { BoundingBox, BrowserTab, css }
import server/scenarios { TestClient }
import ../share/stage { Stage }
import ./account { signed_in }
import ./main { play }
import ./pipeline
import ./team { add_signed, confirm_terms, counsel, hold_closing, move_to, terms_of }

// Expects each match to hold all of its text, inside the window and clear of the others.
fn expect_whole_and_apart(tab: BrowserTab, width: Int, selector: Str) {
  expect not tab.overflows_horizontally(css("html"))
  expect not tab.overflows_horizontally(css(selector))
  boxes = tab.bounding_boxes(css(selector))
  for i, box in boxes {
    expect box.x >= 0.0 and box.x + box.width <= F64(width)
    expect not boxes[..i].any(other => other.overlaps(box))
  }
}

const stats = ".stats dd:first-of-type"

test "on a phone, totals of billions are whole and apart" with scenarios, test_tabs {
  set_time_limit(2m)
  width = each(320, 360, 390)
  play(() => {
    (ada, carl) = (signed_in("admin"), counsel())
    _ = add_signed(ada, carl, terms_of("Alder", 1_200))
    hold_closing(ada)
    _ = add_signed(ada, carl, terms_of("Birch", 1_500))
    tab = ada.open_tab("/closings")
    tab.resize(width, 800)
    expect tab.texts(css(".draft {stats}"))
      == ["€1,200,000,000", "€1,500,000,000", "€2,700,000,000"]
    expect_whole_and_apart(tab, width, stats)

    _ = add_signed(ada, carl, terms_of("Cedar", 100_000))
    damson = add_signed(ada, carl, terms_of("Damson", 100_000, 10))
    tab.visit("/")
    expect tab.texts(css(".total"))[0] == "€114,111,111,111"
    expect tab.texts(css(stats))[0] == "€88,588,888,889"
    expect_whole_and_apart(tab, width, ".total, {stats}")
    for (path, selector) in [
      ("/closings", stats),
      ("/what-if", ".total"),
      ("/investors/{damson}", ".sum dd, .terms dd"),
    ] {
      tab.visit(path)
      expect_whole_and_apart(tab, width, selector)
    }
  })
}

// A fund in which each kind of total has twelve digits, with long words in some names. Returns an
// admitted investor's id.
fn set_up_largest_fund(ada: TestClient, carl: TestClient) -> Text {
  id = add_signed(ada, carl, terms_of("Alder", 100_000, 99.99))
  for name in ["Birch", "Cedar", "Damson"] { _ = add_signed(ada, carl, terms_of(name, 100_000)) }
  hold_closing(ada)
  for name in ["Elm", "Versorgungsausgleichskasse"] {
    _ = add_signed(ada, carl, terms_of(name, 100_000, 5))
  }

  _ = add_signed(ada, carl, terms_of("Gorse", 100_000))
  for stage in Stage.all {
    other =
      ada.send(Server.pipeline.add(terms_of("Pensionssicherungsverein {stage.label}", 100_000)))
    if stage is :documents_out { confirm_terms(carl, other) }
    move_to(ada, other, stage)
  }

  id
}

// These go by what an element shows, so they cover a total that's added later. A table may scroll
// in its own box, so its cells are looked at and not that box.
fn holders() -> Text {
  css("main :is(dl, dl *, p, li, td, .card, .headline)", showing: "€")
}

fn figures() -> Text { css("main :is(dd:first-of-type, .total, b)", showing: "€") }

// `wide` has where the figures are in a window with room for all of them.
fn layout_fault(tab: BrowserTab, wide: [BoundingBox]) -> Text? {
  if tab.overflows_horizontally(css("html")) { return "the page scrolls sideways" }
  if tab.overflows_horizontally(holders()) { return "a total spills out of its place" }
  boxes = tab.bounding_boxes(figures())
  for i, box in boxes {
    if box.height > wide[i].height * 1.5 { return "a total is on two lines" }
    if boxes[..i].any(other => other.overlaps(box)) { return "two totals overlap" }
  }

  none
}

test "on every screen and at any width, each total is whole, on one line and clear of the others"
    with scenarios, test_tabs {
  set_time_limit(5m)
  play(() => {
    ada = signed_in("admin")
    id = set_up_largest_fund(ada, counsel())
    tab = ada.open_tab("/")
    var faults = List<Text>()
    for path in [
      "/",
      "/investors",
      "/investors/{id}",
      "/review",
      "/closings",
      "/what-if",
      "/activity",
    ] {
      tab.resize(1920, 800)
      tab.visit(path)
      wide = tab.bounding_boxes(figures())
      for width in [
        320, 360, 390, 430, 480, 560, 640, 768, 800, 900, 1024, 1152, 1280, 1440, 1920,
      ] {
        tab.resize(width, 800)
        if layout_fault(tab, wide) is some(fault) { faults.push("{path} at {width}: {fault}") }
      }
    }

    expect faults == []
  })
}
