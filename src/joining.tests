// Closing the club to strangers, and opening it again.
import tasks
import test_tabs { open_tab }
import server/scenarios { anonymous, checkpoint, kill, start, wait }
import ./account { join_by_form, joined, mailed_code, post_join, sign_in_by_form, signed_in }
import ./club { restart, wait_a_moment }
import ./main { play }
import ./people { invited }
import ./reset

with scenarios

const needs_invitation = "You need an invitation to join."

test "an admin closes joining on the People screen, and opens it again" with test_tabs {
  play(() => {
    (office, door) = (signed_in("admin").open_tab("/people"), open_tab("/", browser: "Zed's"))
    expect door.is_visible("Create an account") and not door.is_visible(needs_invitation)
    office.click("Close joining")
    door.reload()
    expect door.is_visible(needs_invitation) and not door.is_visible("Create an account")
    asking = Server.account.join("Zed", "zed@example.com", "a-password", none)
    expect anonymous().send(asking) fails e and e.message == needs_invitation

    office.click("Open joining")
    door.reload()
    join_by_form(door, "Zed")
    expect door.is_visible("Your menu")
  })
}

fn has_account(name: Str) -> Bool {
  signed_in("admin").send(Server.people.list()).any(it => it.email == "{name}@example.com")
}

test "a code that was mailed before joining closed is refused, even after a restart" {
  play(() => {
    ((ada, _), (sam, _), ann) = (invited("ada", :admin), invited("sam", :staff), joined("ann"))
    var since = checkpoint()
    _ = post_join("zed", none)
    with_code =
      Server.account.join("zed", "zed@example.com", "a-password", mailed_code("zed", since))
    closing = Server.people.set_joining(false)
    for other in [copy sam, ann] { expect other.send(closing) fails e and e.kind is :forbidden }
    expect anonymous().send(closing) fails e and e.kind is :signed_out
    expect anonymous().send(Server.account.is_joining_open())

    ada.send(closing)
    expect anonymous().send(with_code) fails e and e.message == needs_invitation
    restart()
    expect anonymous().send(with_code) fails e and e.message == needs_invitation
    expect not has_account("zed")

    since = checkpoint()
    sam.send(Server.people.invite("yan", "yan@example.com", :member))
    anonymous().send(Server.reset.set_password(mailed_code("yan", since), "a-password"))
    expect signed_in("yan").send(Server.account.my_name()) == "yan"

    expect sam.send(Server.people.set_joining(true)) fails e and e.kind is :forbidden
    ada.send(Server.people.set_joining(true))
    expect joined("zed").send(Server.account.my_name()) == "zed" and has_account("zed")
  })
}

test "a code that was refused works once joining is opened again within its hour" {
  play(() => {
    ((ada, _), since) = (invited("Ada", :admin), checkpoint())
    _ = post_join("zed", none)
    with_code =
      Server.account.join("zed", "zed@example.com", "a-password", mailed_code("zed", since))
    ada.send(Server.people.set_joining(false))
    expect anonymous().send(with_code) fails e and e.message == needs_invitation
    wait(55m)
    ada.send(Server.people.set_joining(true))
    anonymous().send(with_code)
    expect signed_in("zed").send(Server.account.my_name()) == "zed"
  })
}

test "while joining is closed, resets and ADMIN_EMAIL work, and no stranger is mailed" {
  play(() => {
    _ = joined("ann")
    signed_in("admin").send(Server.people.set_joining(false))
    since = checkpoint()
    expect post_join("zed", none).status() == 403
    for name in ["zed", "ann"] {
      anonymous().send(Server.reset.send_link("{name}@example.com"))
    }

    anonymous().send(Server.reset.set_password(mailed_code("ann", since), "a-new-password"))
    anonymous().send(Server.account.sign_in("ann@example.com", "a-new-password"))
    wait(1m)
    expect since.outgoing_calls("MAIL zed@example.com").is_empty()

    kill()
    start(["ADMIN_EMAIL=abe@example.com"])
    abe = signed_in("abe")
    expect abe.send(Server.account.is_admin()) and not abe.send(Server.account.is_joining_open())
  })
}

test "someone who is joining as it closes is either in by then, or refused" {
  play(() => {
    (admin, since) = (signed_in("admin"), checkpoint())
    _ = post_join("zed", none)
    code = mailed_code("zed", since)
    replies = simulate(only: [], () => tasks.map_index(2, i => {
      if i == 0 { return post_join("zed", code) }
      admin.send(Server.people.set_joining(false))
      admin.post_call(Server.people.list())
    }))

    was_in = replies[1].contains("zed@example.com")
    expect has_account("zed") == was_in
    expect replies[0].status() == if was_in { 200 } else { 403 }
    expect was_in or replies[0].contains(needs_invitation)
  })
}

test "a join form that was already open says why it's refused" with test_tabs {
  play(() => {
    door = open_tab("/")
    signed_in("admin").send(Server.people.set_joining(false))
    door.click("Create an account")
    door.type("Email", "zed@example.com")
    door.type("Name", "Zed")
    door.type("Password", "a-password")
    door.click("Join")
    expect door.is_visible(needs_invitation)
    door.click("Back")
    expect door.is_visible("Sign in")
  })
}

test "staff see that joining is closed but can't open it, and can still sign in again"
    with test_tabs {
  play(() => {
    (admin, (sam, sam_id)) = (signed_in("admin"), invited("sam", :staff))
    office = sam.open_tab("/people")
    admin.send(Server.people.set_joining(false))
    wait_a_moment()
    expect office.is_visible("Joining is closed, so a newcomer needs an invitation.")
    expect not office.is_visible("Open joining")

    for is_disabled in [true, false] { admin.send(Server.people.set_disabled(sam_id, is_disabled)) }
    wait(1m)
    expect office.is_visible("Your session has ended.")
    expect office.is_visible(needs_invitation) and not office.is_visible("Create an account")
    sign_in_by_form(office, "sam", "a-password")
    expect office.is_visible("Invite someone")
  })
}
