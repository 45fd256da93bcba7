import test_tabs { open_tab }
import server/scenarios { anonymous }
import ./account { join_by_form }
import ./main { play }

with scenarios

test "a visitor sees no tenders until they have joined" with test_tabs {
  play(() => {
    expect anonymous().send(Server.tenders.list()) fails e and e.kind is :signed_out
    tab = open_tab("/")
    join_by_form(tab, "ann")
    expect tab.is_visible("There are no tenders yet.") and not tab.is_visible("People")
    open_tab("/").click("Sign out")
    expect tab.is_visible("Sign in")
  })
}
