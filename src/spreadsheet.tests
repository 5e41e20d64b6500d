import server/scenarios { anonymous }
import ./account { joined }
import ./main { play }
import ./team { counsel, lines_of, manager, set_up_fund }

test "the team can download every investor's figures, and nobody else can" with scenarios {
  play(() => {
    mia = manager()
    _ = set_up_fund(mia, counsel())
    lines = lines_of(mia, "/investors.csv")
    expect lines[1..] == [
      "Alder,mia,Signed,Yes,55000000,,55000000,0",
      "Birch,mia,Signed,Yes,90000000,25.00,25000000,0",
      "Cedar,mia,Signed,Yes,30000000,20.00,20000000,0",
      "Damson,mia,Documents out,Yes,11000000,,0,0",
      "Elm,mia,Due diligence,Yes,80000000,15.00,0,0",
      "Fir,mia,Signed,No,22000000,,0,0",
      "Gorse,mia,In talks,No,33000000,,0,0",
      "Hazel,mia,Withdrawn,Yes,44000000,,0,0",
    ]
    expect joined("stranger").get("/investors.csv").status() == 403
    expect anonymous().get("/investors.csv").status() == 401
  })
}
