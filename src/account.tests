import test_tabs { open_tab }
import server/scenarios { anonymous, checkpoint }
import ./main { play }
import ./users { invited, joined, mailed_code, post_join, sign_in_by_form }

test "signing in takes the right password, which its owner can change" with scenarios, test_tabs {
  play(() => {
    (_, tab) = (joined("ann"), open_tab("/"))
    sign_in_by_form(tab, "ann", "a-wrong-one")
    expect tab.is_visible("Those details don't match an account.")
    sign_in_by_form(tab, "ann", "a-password")
    tab.visit("/account")
    tab.type("Current password", "a-password")
    tab.type("New password", "another-password")
    tab.click("Change password")
    expect tab.is_visible("Your password has been changed.")
  })
}

test "nobody joins without the code that was mailed to their address" with scenarios {
  play(() => {
    since = checkpoint()
    _ = post_join("ann", none)
    expect post_join("bo", mailed_code("ann", since)).contains("That code is wrong")
    expect anonymous().send(Server.account.sign_in("bo@example.com", "a-password")) fails _
  })
}

test "a name can't have characters that don't show, whoever enters it" with scenarios {
  play(() => {
    name = UserName(each("Ash\u{202e}", "A\u{200b}sh", "Ash\n\nfor $1.00"))
    joining = Server.account.join(name, "ann@example.com", "a-password", none)
    expect anonymous().send(joining) fails e and e.message.contains("characters that don't show")
    expect invited("bo", firm: name) fails e and e.message.contains("characters that don't show")
  })
}

test "a name can be in any script, and have stray spaces round it" with scenarios {
  play(() => {
    name: Str = each("Müller & Söhne, GmbH", "大林組", "سازه\u{200c}گستر", " O'Neil ")
    expect invited("ann", firm: name).0.send(Server.account.my_name()) == name
  })
}
