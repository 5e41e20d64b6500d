import test_tabs
import server/scenarios { anonymous }
import ./account { joined, signed_in }
import ./main { play }
import ./people { invited }
import ./team {
  add_signed, annul_closing, change_terms, confirm_terms, counsel, hold_closing, lines_of, manager,
  move_to, set_up_fund, set_up_two_closings, terms_of,
}

test "the team can download every investor's figures, and nobody else can" with scenarios {
  play(() => {
    mia = manager()
    _ = set_up_fund(mia, counsel())
    lines = lines_of(mia, "/investors.csv")
    expect lines[1..] == [
      "Alder,mia,Signed,Yes,55000000,,55000000,0",
      "Birch,mia,Signed,Yes,90000000,25.00,25000000,0",
      "Cedar,mia,Signed,Yes,30000000,20.00,20000000,0",
      "Damson,mia,Documents out,Yes,11000000,,0,0",
      "Elm,mia,Due diligence,Yes,80000000,15.00,0,0",
      "Fir,mia,Signed,No,22000000,,0,0",
      "Gorse,mia,In talks,No,33000000,,0,0",
      "Hazel,mia,Withdrawn,Yes,44000000,,0,0",
    ]
    expect joined("stranger").get("/investors.csv").status() == 403
    expect anonymous().get("/investors.csv").status() == 401
  })
}

test "the team can download each closing as it was held, and nobody else can"
    with scenarios, test_tabs {
  play(() => {
    (mia, carl, ada, vera) = (manager(), counsel(), signed_in("admin"), invited("vera", :viewer).0)
    ids = set_up_fund(mia, carl)
    hold_closing(ada)
    move_to(mia, ids["Damson"], :signed)
    change_terms(mia, ids["Cedar"], terms_of("Cedar Life", 40, 20))
    confirm_terms(carl, ids["Cedar"])
    move_to(mia, ids["Cedar"], :signed)
    hold_closing(ada)

    tab = vera.open_tab("/closings")
    links = [1, 2].map(number => tab.attribute("Download closing {number}", "href") else "")
    expect lines_of(vera, links[0])[0].ends_with(
      "Investor,Kind,Promised (EUR),Limit (%),Admitted before (EUR),Added (EUR),Admitted after (EUR)"
    )
    expect lines_of(vera, links[0])[1..] == [
      "Alder,Newcomer,55000000,,0,55000000,55000000",
      "Birch,Newcomer,90000000,25.00,0,25000000,25000000",
      "Cedar,Newcomer,30000000,20.00,0,20000000,20000000",
    ]
    expect lines_of(vera, links[1])[1..] == [
      "Damson,Newcomer,11000000,,0,11000000,11000000",
      "Birch,Top-up,90000000,25.00,25000000,5000000,30000000",
      "Cedar Life,Top-up,40000000,20.00,20000000,4000000,24000000",
      "Alder,Unchanged,55000000,,55000000,0,55000000",
    ]

    // An outsider can't tell how many closings there are.
    stranger = joined("stranger")
    for number in 0..=3 {
      path: Text = "/closings/{number}/rows.csv"
      expect vera.get(path).status() == if number is 1 | 2 { 200 } else { 404 }
      expect (stranger.get(path).status(), anonymous().get(path).status()) == (403, 401)
    }
  })
}

test "an annulled closing's download has the same rows, and says so in its name" with scenarios {
  play(() => {
    (mia, ada) = (manager(), signed_in("admin"))
    _ = set_up_two_closings(mia, counsel(), ada)
    as_held = lines_of(mia, "/closings/2/rows.csv")
    annul_closing(ada, 2)
    expect as_held.size == 5 and lines_of(mia, "/closings/2/rows.csv") == as_held
    for (number, name) in [(1, "closing-1.csv"), (2, "closing-2-annulled.csv")] {
      expect mia.get("/closings/{number}/rows.csv").header("content-disposition").contains(name)
    }
  })
}

test "both downloads keep a spreadsheet from running a name, and quote one that needs it"
    with scenarios {
  play(() => {
    (ada, carl) = (signed_in("admin"), counsel())
    _ = add_signed(ada, carl, terms_of("=1+1", 5))
    _ = add_signed(ada, carl, terms_of(`Oak, "Senior"`, 3))
    hold_closing(ada)
    for path in ["/investors.csv", "/closings/1/rows.csv"] {
      lines = ada.get(path).body.lines().map(line => Text(line))
      expect lines[1].starts_with(`"'=1+1",`) and lines[2].starts_with(`"Oak, ""Senior""",`)
    }
  })
}
