// The cases start from `set_up_fund`, where Alder, Birch and Cedar have €55m, €25m and €20m usable.
import test_tabs { BrowserTab, css }
import server/scenarios { TestClient, anonymous }
import ./account { joined, signed_in }
import ./main { play }
import ./people { invited }
import ./team { add_signed, counsel, manager, set_up_fund, terms_of }

// Each row's cells, joined.
fn rows_on(tab: BrowserTab, section: Str) -> List<Text> {
  tab.texts(css("{section} tbody td")).chunks(6).map(cells => cells.join(" | "))
}

test "everyone with a role sees the draft, and nobody else does" with scenarios, test_tabs {
  play(() => {
    (mia, carl) = (manager(), counsel())
    _ = set_up_fund(mia, carl)
    for client in [mia, carl, invited("vera", :viewer).0, signed_in("admin")] {
      tab = client.open_tab("/")
      tab.click("Closings")
      expect rows_on(tab, ".draft") == [
        "Alder Newcomer | €55,000,000 | No limit | €0 | €55,000,000 | €55,000,000",
        "Birch Newcomer | €90,000,000 | 25% | €0 | €25,000,000 | €25,000,000",
        "Cedar Newcomer | €30,000,000 | 20% | €0 | €20,000,000 | €20,000,000",
      ]
      expect tab.texts(css(".draft .stats dd"))
        == ["€0", "€100,000,000", "3 newcomers, 0 top-ups", "€100,000,000"]
      tab.close()
    }

    expect joined("stranger").send(Server.register.read()) fails e and e.kind is :forbidden
    expect anonymous().send(Server.register.read()) fails e and e.kind is :signed_out
  })
}

test "rows that add the same go by name, whatever its case or accents" with scenarios, test_tabs {
  play(() => {
    (mia, carl) = (manager(), counsel())
    tab = mia.open_tab("/closings")
    expect tab.is_visible("Nobody has usable money today.")
    for (name, millions) in [("Fir", 5), ("Épicéa", 5), ("Yew", 6), ("de Vries", 5), ("Ash", 4)] {
      _ = add_signed(mia, carl, terms_of(name, millions))
    }

    tab.reload()
    expect tab.texts(css(".draft tbody a")) == ["Yew", "de Vries", "Épicéa", "Fir", "Ash"]
  })
}
