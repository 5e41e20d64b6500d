import test_tabs { BrowserTab, css }
import server/scenarios
import ./main { play }
import ./people { invited }
import ./team { counsel, manager, set_up_fund, usable_total, width }

fn headline(tab: BrowserTab) -> Text { tab.texts(css(".headline p")).join(" ") }

test "investors can be put in and left out, without changing the fund" with scenarios, test_tabs {
  play(() => {
    mia = manager()
    _ = set_up_fund(mia, counsel())
    tab = invited("vera", :viewer).0.open_tab("/what-if")
    expect headline(tab) == "€100,000,000 of €175,000,000 promised, and the same as today"
    expect not tab.is_visible("Hazel")

    tab.click("All confirmed")
    expect headline(tab) == "€160,000,000 of €266,000,000 promised, and €60,000,000 more than today"
    expect width(tab, ".headline .usable") == "60.2%"
      and width(tab, ".headline .trimmed") == "39.8%"
    tab.click("Everyone")
    expect tab.is_visible("This assumes that counsel confirms the terms of Gorse and Fir.")

    tab.click("As today")
    tab.click(css("input[aria-label=Alder]"))
    expect headline(tab) == "€0 of €120,000,000 promised, and €100,000,000 less than today"
    expect tab.has_text(css(".alert"), "add up to only 45%")
    expect usable_total(mia) == 100_000_000
  })
}

test "someone new is tried with their limit, or left out if it's unreadable"
    with scenarios, test_tabs {
  play(() => {
    mia = manager()
    _ = set_up_fund(mia, counsel())
    tab = mia.open_tab("/what-if")

    // The overview says that this much would release everything.
    tab.type("Amount (€)", "185m")
    expect headline(tab)
      == "€360,000,000 of €360,000,000 promised, and €260,000,000 more than today"
    tab.type("Limit (%)", "5")
    expect tab.texts(css(".allocation tbody td"))[..6]
      == ["A new investor", "€185,000,000", "€179,500,000", "€5,500,000", "5%", "5%"]
    tab.type("Limit (%)", "five")
    expect headline(tab).ends_with("the same as today")
      and tab.has_text(css("body"), "They're left out")
  })
}

test "the page can work with the largest amount under the tightest limit"
    with scenarios, test_tabs {
  play(() => {
    mia = manager()
    _ = set_up_fund(mia, counsel())
    tab = mia.open_tab("/what-if")
    tab.type("Amount (€)", "100bn")
    expect tab.texts(css(".total")) == ["€100,175,000,000"]
    tab.type("Limit (%)", "0.01")
    expect tab.texts(css(".allocation tbody td"))[..6]
      == ["A new investor", "€100,000,000,000", "€99,999,989,999", "€10,001", "0.01%", "0.01%"]
  })
}
