// Closing the club to strangers, and opening it again.
import test_tabs { open_tab }
import server/scenarios { anonymous }
import ./account { join_by_form, signed_in }
import ./main { play }

with scenarios

const needs_invitation = "You need an invitation to join."

test "an admin closes joining on the People screen, and opens it again" with test_tabs {
  play(() => {
    (office, door) = (signed_in("admin").open_tab("/people"), open_tab("/", browser: "Zed's"))
    expect door.is_visible("Create an account") and not door.is_visible(needs_invitation)
    office.click("Close joining")
    door.reload()
    expect door.is_visible(needs_invitation) and not door.is_visible("Create an account")
    asking = Server.account.join("Zed", "zed@example.com", "a-password", none)
    expect anonymous().send(asking) fails e and e.message == needs_invitation

    office.click("Open joining")
    door.reload()
    join_by_form(door, "Zed")
    expect door.is_visible("Your menu")
  })
}
