// Large totals on narrow screens. These measure the page, so they run in Chromium.
import test_tabs { BrowserTab, css }
import server/scenarios
import ./account { signed_in }
import ./main { play }
import ./team { add_signed, counsel, hold_closing, terms_of }

// Expects each match to hold all of its text, inside the window and clear of the others.
fn expect_whole_and_apart(tab: BrowserTab, width: Int, selector: Str) {
  expect not tab.overflows_horizontally(css("html"))
  expect not tab.overflows_horizontally(css(selector))
  boxes = tab.bounding_boxes(css(selector))
  for i, box in boxes {
    expect box.x >= 0.0 and box.x + box.width <= F64(width)
    expect not boxes[..i].any(other => other.overlaps(box))
  }
}

const stats = ".stats dd:first-of-type"

test "on a phone, totals of billions are whole and apart" with scenarios, test_tabs {
  set_time_limit(2m)
  width = each(320, 360, 390)
  play(() => {
    (ada, carl) = (signed_in("admin"), counsel())
    _ = add_signed(ada, carl, terms_of("Alder", 1_200))
    hold_closing(ada)
    _ = add_signed(ada, carl, terms_of("Birch", 1_500))
    tab = ada.open_tab("/closings")
    tab.resize(width, 800)
    expect tab.texts(css(".draft {stats}"))
      == ["€1,200,000,000", "€1,500,000,000", "€2,700,000,000"]
    expect_whole_and_apart(tab, width, stats)

    _ = add_signed(ada, carl, terms_of("Cedar", 100_000))
    damson = add_signed(ada, carl, terms_of("Damson", 100_000, 10))
    tab.visit("/")
    expect tab.texts(css(".total"))[0] == "€114,111,111,111"
    expect tab.texts(css(stats))[0] == "€88,588,888,889"
    expect_whole_and_apart(tab, width, ".total, {stats}")
    for (path, selector) in [
      ("/closings", stats),
      ("/what-if", ".total"),
      ("/investors/{damson}", ".sum dd, .terms dd"),
    ] {
      tab.visit(path)
      expect_whole_and_apart(tab, width, selector)
    }
  })
}
