// The draft of the next closing: who sees it, and which rows it has.
import test_tabs { css }
import server/scenarios { anonymous }
import ../share/amount { Amount }
import ../share/terms { Terms }
import ./account { joined, signed_in }
import ./main { play }
import ./people { invited }
import ./register
import ./team {
  add_signed, counsel, draft_of, hold_closing, manager, move_to, rows_on, set_up_fund, terms_of,
}

test "everyone with a role sees the draft, and nobody else does" with scenarios, test_tabs {
  play(() => {
    (mia, carl) = (manager(), counsel())
    _ = set_up_fund(mia, carl)
    for client in [mia, carl, invited("vera", :viewer).0, signed_in("admin")] {
      tab = client.open_tab("/")
      tab.click("Closings")
      expect rows_on(tab, ".draft") == [
        "Alder Newcomer | €55,000,000 | No limit | €0 | €55,000,000 | €55,000,000",
        "Birch Newcomer | €90,000,000 | 25% | €0 | €25,000,000 | €25,000,000",
        "Cedar Newcomer | €30,000,000 | 20% | €0 | €20,000,000 | €20,000,000",
      ]
      expect tab.texts(css(".draft .stats dd"))
        == ["€0", "€100,000,000", "3 newcomers, 0 top-ups", "€100,000,000"]
      tab.close()
    }

    expect joined("stranger").send(Server.register.read()) fails e and e.kind is :forbidden
    expect anonymous().send(Server.register.read()) fails e and e.kind is :signed_out
  })
}

test "rows that add the same go by name, whatever its case or accents" with scenarios, test_tabs {
  play(() => {
    (mia, carl) = (manager(), counsel())
    tab = mia.open_tab("/closings")
    expect tab.is_visible("Nobody has usable money today.")
    for (name, millions) in [("Fir", 5), ("Épicéa", 5), ("Yew", 6), ("de Vries", 5), ("Ash", 4)] {
      _ = add_signed(mia, carl, terms_of(name, millions))
    }

    tab.reload()
    expect tab.texts(css(".draft tbody a")) == ["Yew", "de Vries", "Épicéa", "Fir", "Ash"]
  })
}

test "an investor whose limit leaves them nothing isn't admitted" with scenarios {
  play(() => {
    (ada, carl) = (signed_in("admin"), counsel())
    _ = add_signed(ada, carl, Terms { name: "Oak", amount: Amount { euros: 5_000 }, limit: none })
    pine = add_signed(ada, carl, terms_of("Pine", 1, 0.01))
    hold_closing(ada)
    expect ada.send(Server.register.read()).held[0].rows.map(row => (copy row.name, Int(row.after)))
      == [("Oak", 5_000)]
    move_to(ada, pine, :withdrawn)
    expect draft_of(ada) is :rows([_])
  })
}

test "a long draft shows 25 rows at first, and the totals of them all" with scenarios, test_tabs {
  set_time_limit(2m)
  play(() => {
    (mia, carl) = (manager(), counsel())
    for number in 1..=120 {
      _ = add_signed(mia, carl, terms_of("Investor {number}", number))
    }

    tab = mia.open_tab("/closings")
    expect tab.texts(css(".draft tbody a")) == List.filled_by(25, i => Text("Investor {120 - i}"))
    expect tab.texts(css(".draft .stats dd"))
      == ["€0", "€7,260,000,000", "120 newcomers, 0 top-ups", "€7,260,000,000"]
  })
}
