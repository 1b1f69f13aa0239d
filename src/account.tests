import test_tabs { open_tab }
import server/scenarios { anonymous, checkpoint, wait }
import ./main { play }
import ./people
import ./reset
import ./scenes/accounts { invited, joined, mailed_code, post_join, sign_in_by_form, signed_in }

test "signing in takes the right password, which its owner can change" with scenarios, test_tabs {
  play(() => {
    (_, tab) = (joined("ann"), open_tab("/"))
    sign_in_by_form(tab, "ann", "a-wrong-one")
    expect tab.is_visible("Those details don't match an account.")
    sign_in_by_form(tab, "ann", "a-password")
    tab.visit("/account")
    tab.type("Current password", "a-password")
    tab.type("New password", "another-password")
    tab.click("Change password")
    expect tab.is_visible("Your password has been changed.")
  })
}

test "nobody joins without the code that was mailed to their address" with scenarios {
  play(() => {
    since = checkpoint()
    _ = post_join("ann", none)
    code = if anyone_may_join { mailed_code("ann", since) } else { "" }
    refusal = if anyone_may_join { "That code is wrong" } else { "You need an invitation" }
    expect post_join("bo", code).contains(refusal)
    expect anonymous().send(Server.account.sign_in("bo@example.com", "a-password")) fails _
  })
}

// A release runs the scenes with whichever setting it has, so both ways in have to work for them.
test "a scene's people can join or be invited, and get their mail, however they're spelled"
    with scenarios {
  (name, is_invited) = (each("ann", "Ann", "ANN", "old-Ann"), each(false, true))
  play(() => {
    person = if is_invited { invited(name).0 } else { joined(name) }
    expect person.send(Server.account.my_name()) == name

    since = checkpoint()
    anonymous().send(Server.reset.send_link("{name}@example.com"))
    anonymous().send(Server.reset.set_password(mailed_code(name, since), "another-password"))
    anonymous().send(Server.account.sign_in("{name}@example.com", "another-password"))
  })
}

test "a visitor is offered an account, and gets one, just if anyone may join"
    with scenarios, test_tabs {
  play(() => {
    expect open_tab("/").is_visible("Create an account") == anyone_may_join
    since = checkpoint()
    anonymous().send(Server.reset.send_link("vi@example.com"))
    expect anonymous().send(Server.people.invite("vi", "vi@example.com", :member)) fails _
    expect (post_join("vi", none).status() == 200) == anyone_may_join
    wait(1m)
    expect since.outgoing_calls("MAIL").size == if anyone_may_join { 1 } else { 0 }

    _ = post_join("vi", if anyone_may_join { mailed_code("vi", since) } else { "123456" })
    expect signed_in("admin").send(Server.people.list()).size == if anyone_may_join { 2 } else { 1 }
  })
}
