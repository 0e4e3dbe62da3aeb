import test_tabs { BrowserTab, open_tab }
import server/scenarios { Checkpoint, TestClient, anonymous, as_user, becomes_true, last_as_reply }
import ./main { play }
import ./people
import ./helpers/users { invited, sign_in_by_form, signed_in }

test "signing in takes the right password, which its owner can change" with scenarios, test_tabs {
  play(() => {
    (_, tab) = (invited("ann"), open_tab("/"))
    sign_in_by_form(tab, "ann", "a-wrong-one")
    expect tab.is_visible("Those details don't match an account.")
    sign_in_by_form(tab, "ann", "a-password")
    tab.visit("/account")
    tab.type("Current password", "a-password")
    tab.type("New password", "another-password")
    tab.click("Change password")
    expect tab.is_visible("Your password has been changed.")
  })
}

test "someone changes the name that others see" with scenarios, test_tabs {
  play(() => {
    tab = invited("ann").open_tab("/account")
    tab.type("Your name", "Ann Fahmy")
    tab.click("Change name")
    expect signed_in("admin").send(Server.people.list()).map(it => it.name).sorted()
      == ["Admin", "Ann Fahmy"]
  })
}
