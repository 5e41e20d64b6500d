import test_tabs { css }
import server/scenarios { anonymous, kill, start, wait }
import ./account { joined }
import ./main { play }
import ./people { invited }
import ./team { counsel, manager, terms_of }

test "the list shows each promise, the largest first" with scenarios, test_tabs {
  play(() => {
    tab = counsel().open_tab("/")
    expect tab.is_visible("No promises have been recorded yet.")
    _ = manager("mia").send(Server.pipeline.add(terms_of("Alder", 9)))
    _ = manager("max").send(Server.pipeline.add(terms_of("Birch", 40, 24.9)))
    wait(5s)
    expect tab.texts(css("tbody td"))
      == ["Birch", "€40,000,000", "24.9%", "max", "Alder", "€9,000,000", "No limit", "mia"]
  })
}

test "an investor is added once, even if that's sent again after a restart" with scenarios {
  play(() => {
    mia = manager()
    same_call = mia.with_header("idempotency-key", "k1")
    id = same_call.send(Server.pipeline.add(terms_of("Alder", 9)))
    kill()
    start([])
    expect same_call.send(Server.pipeline.add(terms_of("Alder", 9))) == id
    expect mia.send(Server.pipeline.list()).investors.size == 1
  })
}

test "no investor is listed twice" with scenarios {
  play(() => {
    _ = manager("mia").send(Server.pipeline.add(terms_of("Alder Life", 9)))
    expect manager("max").send(Server.pipeline.add(terms_of(" ALDER  life", 5))) fails e
      and e.message == "Alder Life is already on the list."
  })
}

test "only the team sees the list, and only managers and admins add to it" with scenarios {
  play(() => {
    expect anonymous().send(Server.pipeline.list()) fails e and e.kind is :signed_out
    expect joined("stranger").send(Server.pipeline.list()) fails e and e.kind is :forbidden
    for client in [invited("vera", :viewer).0, counsel()] {
      expect not client.send(Server.pipeline.list()).may_add
      expect client.send(Server.pipeline.add(terms_of("Alder", 9))) fails e and e.kind is :forbidden
    }
  })
}
