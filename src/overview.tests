import test_tabs { BrowserTab, css, wait }
import server/scenarios { kill, start }
import ./account { signed_in }
import ./main { play }
import ./team {
  change_terms, confirm_terms, counsel, hold_closing, manager, move_to, set_up_fund, terms_of,
  width,
}
import ./pipeline
import ../share/terms { Terms }

fn total(tab: BrowserTab) -> Text { tab.texts(css(".headline .total")).join("") }

test "the overview adds up only what's signed and confirmed" with scenarios, test_tabs {
  play(() => {
    mia = manager()
    _ = set_up_fund(mia, counsel())
    tab = mia.open_tab("/")
    expect total(tab) == "€100,000,000"
    expect tab.is_visible("of €175,000,000 signed on confirmed terms")
    expect width(tab, ".headline .bar .usable") == "57.1%"
    expect width(tab, ".headline .bar .trimmed") == "42.9%"

    // If Damson and Elm sign, Cedar fits, and €96m is the 60% that Birch and Elm leave.
    expect tab.texts(css(".stats dd")) == [
      "€75,000,000",
      "€185,000,000 more with no limit would release it all",
      "€22,000,000",
      "Not counted: Fir",
      "€160,000,000",
      "2 signatures to go",
    ]

    expect tab.texts(css(".allocation tbody td")) == [
      "Birch", "€90,000,000", "€65,000,000", "€25,000,000", "25%", "25%",
      "Alder", "€55,000,000", "–", "€55,000,000", "55%", "No limit",
      "Cedar", "€30,000,000", "€10,000,000", "€20,000,000", "20%", "20%",
    ]
    expect width(tab, ".allocation tbody tr:first-of-type .usable") == "27.8%"

    expect tab.texts(css(".rounds li")) == [
      "At €175,000,000, Birch is over their limit. Trimming brings the total to €113,333,333.",
      "At €113,333,333, Cedar is over their limit. Trimming brings the total to €100,000,000.",
      "At €100,000,000, every limit holds.",
    ]
  })
}

test "the signature that releases most comes first, and does what was previewed"
    with scenarios, test_tabs {
  play(() => {
    (mia, carl) = (manager(), counsel())
    ids = set_up_fund(mia, carl)
    tab = carl.open_tab("/")
    expect tab.texts(css(".candidates a")) == ["Elm", "Damson"]
    expect tab.texts(css(".candidates dd")) == [
      "€16,875,000", "€20,625,000", "€137,500,000",
      "€9,000,000", "€11,000,000", "€120,000,000",
    ]
    expect width(tab, ".candidates li:last-child .bar .released") == "24%"

    move_to(mia, ids["Elm"], :signed)
    wait(5s)
    expect total(tab) == "€137,500,000" and tab.texts(css(".candidates a")) == ["Damson"]
  })
}

test "someone who has withdrawn isn't previewed, and keeps their confirmation if they then sign"
    with scenarios, test_tabs {
  play(() => {
    mia = manager()
    elm = copy set_up_fund(mia, counsel())["Elm"]
    move_to(mia, elm, :withdrawn)
    tab = mia.open_tab("/")
    expect tab.texts(css(".candidates a")) == ["Damson"]
    move_to(mia, elm, :signed)
    wait(5s)
    expect total(tab) == "€137,500,000"
    expect tab.texts(css(".allocation tbody tr:nth-child(2) td"))[..4]
      == ["Elm", "€80,000,000", "€59,375,000", "€20,625,000"]
  })
}

test "an edit takes an investor out of the total, which may leave nothing"
    with scenarios, test_tabs {
  (edited, signed_unconfirmed) = each(
    (terms_of("Alder", 56), "Fir"),
    (Terms { ..terms_of("Alder", 55), wording: "Clause 4" }, "Alder and Fir"),
  )
  play(() => {
    mia = manager()
    ids = set_up_fund(mia, counsel())
    change_terms(mia, ids["Alder"], edited)
    kill()
    start([])
    tab = mia.open_tab("/")
    expect total(tab) == "€0" and tab.is_visible("Not counted: {signed_unconfirmed}")
    expect tab.has_text(css(".alert"), "their limits add up to only 45%")
  })
}

test "a new fund says how to begin, and one promise doesn't yet count" with scenarios, test_tabs {
  play(() => {
    mia = manager()
    tab = mia.open_tab("/")
    expect total(tab) == "€0" and tab.is_visible("How a promise comes to count")
    _ = mia.send(Server.pipeline.add(terms_of("Alder", 9)))
    wait(5s)
    expect total(tab) == "€0" and tab.is_visible("Nobody counts yet.")
    expect tab.count(css(".alert")) == 0 and tab.count(css(".candidates li")) == 0
  })
}

test "an admin sets a target, which only usable money counts towards" with scenarios, test_tabs {
  play(() => {
    mia = manager()
    ids = set_up_fund(mia, counsel())
    tab = signed_in("admin").open_tab("/")
    tab.click("Name and target")
    tab.type("Name", "Kirchberg I")
    tab.type("Target (€)", "120m")
    tab.click("Save")
    expect tab.is_visible("Kirchberg I")
      and tab.is_visible("€20,000,000 short of the €120,000,000 target")
    expect (tab.attribute(css(".bar .target"), "style") else "").contains("68.6%")
    move_to(mia, ids["Damson"], :signed)
    wait(5s)
    expect tab.is_visible("The target of €120,000,000 is met")

    fund = mia.send(Server.overview.read()).fund
    expect not mia.open_tab("/").is_visible("Name and target")
    expect mia.send(Server.overview.set_fund(Edit.of(fund, FundDetails {
      ..fund,
      target: none,
    }))) fails e and e.kind is :forbidden
  })
}

test "only the best five signatures are shown, until the rest are asked for"
    with scenarios, test_tabs {
  play(() => {
    (mia, carl) = (manager(), counsel())
    for size in [3, 6, 1, 5, 2, 4] {
      confirm_terms(carl, mia.send(Server.pipeline.add(terms_of("{size}", size))))
    }

    tab = mia.open_tab("/")
    expect tab.texts(css(".candidates a")) == ["6", "5", "4", "3", "2"]
    tab.click("Show all 6")
    expect tab.texts(css(".candidates a")) == ["6", "5", "4", "3", "2", "1"]
  })
}

test "the overview has the admitted total, and what comes next" with scenarios, test_tabs {
  play(() => {
    (mia, carl, ada) = (manager(), counsel(), signed_in("admin"))
    ids = set_up_fund(mia, carl)
    tab = mia.open_tab("/")
    expect tab.texts(css(".headline .total")) == ["€100,000,000"]
    hold_closing(ada)
    move_to(mia, ids["Damson"], :signed)
    wait(5s)
    expect tab.texts(css(".headline .total")) == ["€120,000,000", "€100,000,000"]
    expect tab.is_visible("The next closing would add €20,000,000")

    hold_closing(ada)
    change_terms(mia, ids["Alder"], terms_of("Alder", 55, 45.84))
    wait(5s)
    expect tab.texts(css(".headline .total")) == ["€20,000,000", "€120,000,000"]
    expect tab.texts(css(".holdups li")) == ["Alder needs counsel's confirmation and a signature."]
    confirm_terms(carl, ids["Alder"])
    change_terms(mia, ids["Cedar"], Terms { ..terms_of("Cedar", 30, 20), wording: "Clause 4" })
    wait(5s)
    expect tab.texts(css(".holdups li"))
      == ["Alder needs a signature.", "Cedar needs counsel's confirmation."]
    expect not tab.has_text(css(".headline"), "would add")
  })
}
