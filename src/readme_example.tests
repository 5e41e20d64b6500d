// The example in README.md, step by step. Change the two together.
import test_tabs { css, open_tab, wait }
import server/scenarios { checkpoint }
import ./account { mailed_code, sign_in_by_form }
import ./main { play }
import ./team { rows_on }

test "the example leads to a usable total, a preview and a closing" with scenarios, test_tabs {
  play(() => {
    (ada, since) = (open_tab("/"), checkpoint())
    sign_in_by_form(ada, "admin", "a-password")
    ada.click("People")
    ada.click("Invite someone")
    ada.type("Their name", "Carl")
    ada.type("Their email", "carl@example.com")
    ada.click(css("input[value=counsel]"))
    ada.click("Invite")

    carl = open_tab("/reset#{mailed_code("carl", since)}", browser: "private window")
    carl.type("Password", "another-password")
    carl.click("Set password")
    carl.click("Sign in with it")
    sign_in_by_form(carl, "carl", "another-password")

    promises = [
      ("Alder", "55m", ""), ("Birch", "90m", "25"), ("Cedar", "30m", "20"), ("Damson", "11m", ""),
    ]
    for (name, amount, limit) in promises {
      ada.click("Investors")
      ada.click("Record a promise")
      ada.type("Investor's legal name", name)
      ada.type("Amount promised (€)", amount)
      ada.type("Limit (% of the fund)", limit)
      ada.click("Save for counsel")
    }

    wait(5s)
    carl.click(css("a[href='/review']"))
    for (name, _, _) in promises {
      carl.click("Confirm the terms of {name}")
      carl.click("Yes, confirm")
    }

    for name in ["Alder", "Birch", "Cedar"] {
      ada.click("Investors")
      ada.click(name)
      ada.click("They've signed")
      ada.click("Record the signature")
    }

    ada.click("Overview")
    expect ada.texts(css(".headline .total")) == ["€100,000,000"]
    expect ada.is_visible("of €175,000,000 signed on confirmed terms")
    expect ada.texts(css(".allocation tbody a")) == ["Birch", "Alder", "Cedar"]
    expect ada.texts(css(".allocation tbody b")) == ["€25,000,000", "€55,000,000", "€20,000,000"]
    expect ada.texts(css(".candidates a")) == ["Damson"]
    expect ada.texts(css(".candidates dd")) == ["€9,000,000", "€11,000,000", "€120,000,000"]

    ada.click("Closings")
    ada.click("Hold this closing")
    ada.click("Hold it")
    expect ada.texts(css(".held h2")) == ["Closing 1"] and rows_on(ada, ".held").size == 3
    expect ada.texts(css(".held .stats dd")).last() == "€100,000,000"
  })
}
