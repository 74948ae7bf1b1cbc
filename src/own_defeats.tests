// What an organizer who plays can erase, and what they can't.
import test_tabs
import server/scenarios
import ./club { Cup, not_yours_to_clear, olga_v_ann, wait_a_moment }
import ./main { play }
import ./people { invited }

with scenarios

const not_yours_to_delete = "You can't delete a tournament that holds a defeat of yours."

test "a beaten organizer can't clear the result or delete the tournament" {
  play(() => {
    (cup, ann) = olga_v_ann()
    olga = cup.organizer
    ann.send(cup.report_call(0, :underdog))
    expect cup.send_refused(olga, cup.clear_call(0)) == not_yours_to_clear
    olga.send(cup.confirm_call(0))
    expect cup.send_refused(olga, cup.clear_call(0)) == not_yours_to_clear
    expect cup.send_refused(olga, cup.delete_call()) == not_yours_to_delete
    expect cup.titles_of("Ann") == 1
  })
}

test "a defeat by a member stands even if the organizer reported it" {
  play(() => {
    (cup, ann) = olga_v_ann()
    cup.record(0, :underdog)
    ann.send(cup.confirm_call(0))
    expect cup.send_refused(cup.organizer, cup.clear_call(0)) == not_yours_to_clear
    expect cup.send_refused(cup.organizer, cup.delete_call()) == not_yours_to_delete
  })
}

test "a beaten admin gains nothing by taking the tournament over" {
  play(() => {
    (cup, (ada, _)) = (Cup(), invited("Ada", :admin))
    cup.add_members("Ada")
    cup.add_guests("Gus")
    cup.start()
    cup.record(0, :underdog)
    ada.send(cup.handover_call("Ada"))
    expect cup.send_refused(ada, cup.clear_call(0)) == not_yours_to_clear
    expect cup.send_refused(ada, cup.delete_call()) == not_yours_to_delete
    expect cup.titles_of("Gus") == 1
    ada.send(cup.handover_call("Olga"))
    cup.organizer.send(cup.clear_call(0))
    expect cup.titles_of("Gus") == 0
  })
}

test "an organizer can undo what they themselves reported against a guest" {
  play(() => {
    cup = Cup()
    cup.add_members("Olga")
    cup.add_guests("Gus")
    cup.start()
    cup.record(0, :underdog)
    cup.organizer.send(cup.clear_call(0))
    cup.record(0, :underdog)
    cup.organizer.send(cup.delete_call())
    expect cup.titles_of("Gus") == 0
  })
}

test "the page offers Clear and Delete to an organizer who won, and not to one who lost"
    with test_tabs {
  has_won = each(true, false)
  play(() => {
    (cup, ann) = olga_v_ann()
    ann.send(cup.report_call(0, if has_won { :favorite } else { :underdog }))
    desk = cup.organizer.open_tab("/tournaments/{cup.id}?show=matches")
    expect not desk.is_visible("Clear result: Olga v Ann")
    cup.organizer.send(cup.confirm_call(0))
    wait_a_moment()
    expect desk.is_visible("Clear result: Olga v Ann") == has_won
    desk.click("Manage")
    expect desk.is_visible("Delete the tournament") == has_won
  })
}

test "an organizer can't delete a tournament while their own result is unsettled" with test_tabs {
  play(() => {
    ((cup, ann), (ada, _)) = (olga_v_ann(), invited("Ada", :admin))
    ann.send(cup.report_call(0, :underdog))
    for is_disputed in [false, true] {
      if is_disputed { cup.organizer.send(cup.dispute_call(0)) }
      expect cup.send_refused(cup.organizer, cup.delete_call())
        == "You can't delete a tournament while your own result is reported or disputed."
      desk = cup.open_as(cup.organizer)
      desk.click("Manage")
      expect desk.is_visible("Edit the details") and not desk.is_visible("Delete the tournament")
    }

    ada.send(cup.clear_call(0))
    cup.organizer.send(cup.delete_call())
    expect cup.overview() fails e and e.kind is :not_found
  })
}
