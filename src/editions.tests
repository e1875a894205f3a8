import test_tabs
import server/scenarios { anonymous }
import ./account { joined }
import ./main { play }

with scenarios

test "a new server has no guide, and a visitor can't ask for it" with test_tabs {
  play(() => {
    expect joined("ann").open_tab("/guide").is_visible("There's no guide yet")
    expect anonymous().send(Server.editions.current()) fails e and e.kind is :signed_out
  })
}
