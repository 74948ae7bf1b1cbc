import server/access_test { Customer }
import server/request_search
import server/scenarios { TestClient, anonymous }
import server/two_worlds
import ./account { joined, signed_in }
import ./club { Cup, create_cup }
import ./main { play }
import ./people { id_of, invited }
import ./tournaments
import ./entries
import ./corrections
import ./records
import ./shortlists
import ./timeline

// This fails if a user can see or change what's another's, or use what's only for staff. It finds
// each export by itself. What the app is meant to share is listed here.
test "each route keeps users apart" with scenarios {
  set_time_limit(5m)
  access_test.run(play, set_up_users, [
    :shared("/_calls/account/join"),
    :shared("/_calls/account/is_joining_open"),
    :shared("/_calls/reset/*"),
    :shared("/_calls/account/members"),
    :shared("/_calls/records/list"),
    :shared("/_calls/timeline/page"),
    :shared("/_calls/tournaments/list"),
    :shared("/_calls/tournaments/overview"),
    :shared_input("/_calls/entries/enter", "id"),  // A member may enter anyone's tournament.
    :shared_input("/_calls/entries/withdraw", "id"),
    :shared_input("/_calls/shortlists/own", "id"),
    :shared_input("/_calls/entries/add_members", "member_ids"),  // An organizer may add anyone.
    :shared_input("/_calls/tournaments/hand_over", "member_id"),
  ])
}

// The test above lets a `:shared` route send anything. This one plays a scene twice, changing only
// a secret, and fails if any route then sends an outsider something different.
test "only staff can tell what a member's email address is" with scenarios {
  set_time_limit(5m)
  two_worlds.run(play, worlds => {
    (admin, (bo, _)) = (signed_in("admin"), invited("bo"))
    _ = worlds.secretly_either(
      owner: admin,
      outsiders: [bo, anonymous()],
      () => admin.post_call(Server.people.invite("Ann", "ann@example.com", :member)),
      () => admin.post_call(Server.people.invite("Ann", "amy@example.com", :member)),
    )

    // Bo involves Ann in all the ways that he can, before and after her account is disabled.
    (played, open) = (new_cup(bo, "bo"), new_cup(bo, "bo"))
    ann_id = played.member_id("Ann")
    bo.send(Server.entries.add_members(played.id, [ann_id]))
    played.start()
    played.choose("Ann")
    played.record(0, :favorite)
    bo.send(Server.tournaments.hand_over(played.id, ann_id))
    admin.send(Server.people.set_disabled(ann_id, true))
    expect bo.send(Server.entries.add_members(open.id, [ann_id])) fails e and e.kind is :invalid
    expect bo.send(Server.tournaments.hand_over(open.id, ann_id)) fails e and e.kind is :invalid
  })
}

test "a visitor can't read anything that members share, or enter" with scenarios {
  play(() => {
    (cup, visitor) = (Cup(), anonymous())
    replies = [
      visitor.post_call(Server.account.members()),
      visitor.post_call(Server.records.list()),
      visitor.post_call(Server.shortlists.own(cup.id)),
      visitor.post_call(Server.timeline.page(cup.id, none)),
      visitor.post_call(Server.tournaments.list()),
      visitor.post_call(Server.tournaments.overview(cup.id)),
      visitor.post_call(Server.entries.enter(cup.id)),
    ]

    for reply in replies { expect reply.status() == 401 }
  })
}

// A seed takes half a minute, so this leaves out the other 126 that there are.
test "no request breaks a rule or panics" with scenarios {
  set_time_limit(10m)
  request_search.run(play, each(0, 1), name => {
    customer = set_up_users(name)
    administer(customer.staff[0], name)
    customer
  })
}

// The search above doesn't get these to save anything. It does from a set-up that's short.
test "no request to withdraw, confirm or dispute breaks a rule or panics" with scenarios {
  set_time_limit(10m)
  not_set_up = """
    choosing/choose corrections/clear_result corrections/reopen_entries corrections/take_back_choice
    entries/move people/invite people/set_disabled people/set_joining people/set_role people/withdraw
    reset/set_password shortlists/save tournaments/delete
    """
  routes: List<Text> = not_set_up.words().list().map(name => "POST /_calls/{name}")
  request_search.run(play, each(0, 1), set_up_rivals, except: routes.map(route => route[..]))
}

fn set_up_rivals(name: Str) -> Customer {
  (user, rival) = (joined(name), joined("rival-{name}"))
  cup = create_cup(user, "{name}'s cup")
  cup.add_guests("{name}-b {name}-c")
  user.send(Server.entries.withdraw(cup.id, cup.player("{name}-c")))
  rival.send(Server.entries.enter(cup.id))
  cup.start()
  rival.send(cup.report_call(0, :underdog))
  user.send(cup.dispute_call(0))
  user.send(cup.confirm_call(0))
  confirm_a_list(user, rival, name)
  Customer { people: [user, rival] }
}

fn confirm_a_list(user: TestClient, rival: TestClient, name: Str) {
  cup = create_cup(user, "{name}'s cup")
  cup.add_guests("{name}-b")
  rival.send(Server.entries.enter(cup.id))
  cup.start()
  rival.send(cup.report_call(0, :underdog))
  expect user.send(cup.confirm_listed_call()) == 1
}

// List what a lower role may use after `except`, so that a route that's added later is refused too.
const only_for_admins = """
  /_calls/people/* except /_calls/people/list /_calls/people/invite /_calls/people/withdraw
  /_calls/people/set_disabled
  """

// This is called for each of two users, on one server. If the test can't make an export work, it
// prints a line to add here, and a release waits for that.
fn set_up_users(name: Str) -> Customer {
  (user, signed_out, admin) = (joined(name), joined("old-{name}"), signed_in("admin"))
  expect signed_out.post("/_calls/sign_out", "").status() == 204
  ((clerk, _), (leaver, leaver_id)) =
    (invited("clerk-{name}", :staff), invited("left-{name}", :staff))
  rival = joined("rival-{name}")
  organize(user, rival, name)
  Customer {
    people: [user, rival],
    staff: [copy admin, copy clerk],  // They may see every user's data.
    staff_only: ["/_calls/people/*"],
    refused: [(signed_out, "/_calls/account/my_name"), (clerk, only_for_admins)],
    leavers: [(leaver, admin.new_call(Server.people.set_disabled(leaver_id, true)))],
  }
}

// Shows the test a request that works for each route that it can't guess one for.
fn organize(user: TestClient, rival: TestClient, name: Str) {
  open = new_cup(user, name)
  user.send(Server.entries.move(open.id, open.player(name), none))
  user.send(Server.entries.move(open.id, open.player(name), open.player("{name}-b")))
  open.set_limit(60)

  for is_disputed in [false, true] {
    started = new_cup(user, name)
    rival.send(Server.entries.enter(started.id))
    started.start()
    started.choose("rival-{name}")
    started.record(0, :favorite)
    rival.send(if is_disputed { started.dispute_call(0) } else { started.confirm_call(0) })
  }

  // The user is second to choose, after a guest who has a bye and one who hasn't.
  waiting = new_cup(user, name)
  waiting.add_guests("{name}-d {name}-e {name}-f {name}-g")
  user.send(Server.entries.move(waiting.id, waiting.player(name), waiting.player("{name}-d")))
  waiting.start()
  waiting.save_shortlist(user, "{name}-g {name}-f")

  undone = new_cup(user, name)
  undone.add_guests("{name}-d")
  undone.start()
  undone.choose("{name}-d")
  undone.record(0, :favorite)
  user.send(undone.clear_call(0))
  user.send(undone.take_back_call(0))
  user.send(Server.corrections.reopen_entries(undone.id))
  user.send(new_cup(user, name).delete_call())
}

// Only the search needs these. The first test would count them as used up, and not try them.
fn administer(admin: TestClient, name: Str) {
  for is_open in [false, true] { admin.send(Server.people.set_joining(is_open)) }
  for is_withdrawn in [true, false] {
    admin.send(Server.people.invite("new-{name}", "new-{name}@example.com", :member))
    id = id_of(admin, "new-{name}")
    admin.send(Server.people.set_role(id, :staff))
    admin.send(Server.people.set_role(id, :member))
    for is_disabled in [true, false] { admin.send(Server.people.set_disabled(id, is_disabled)) }
    if is_withdrawn { admin.send(Server.people.withdraw(id)) }
  }
}

fn new_cup(user: TestClient, name: Str) -> Cup {
  cup = create_cup(user, "{name}'s cup")
  user.send(Server.entries.add_members(cup.id, [cup.member_id(name)]))
  cup.add_guests("{name}-b {name}-c")
  cup
}
