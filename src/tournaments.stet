// Looking at tournaments, and creating, editing, handing over and deleting them.
import calls { Edit, Seen }
import server/backend { Tx, User }
import ../share/direction { isolated }
import ../share/overview { Details, Overview }
import ./access { Actor }
import ./account
import ./showing
import ./state { State }
import ./summary
import ./timeline
import ./tournament { Tournament }

pub type Phase = summary.Phase
pub type Summary = summary.Summary

export query list(user: User, db: State) -> List<Summary> {
  access.tournaments(db, user)
    .map(((id, saved)) => { Summary(showing.overview(db, Actor.of(user), id, saved)) })
}

export query overview(user: User, db: State, id: Text) -> Overview {
  showing.overview(db, Actor.of(user), id, access.for_reader(db, user, id))
}

// Whoever creates a tournament is its organizer. Returns its id.
export mutation create(edit db: State, edit tx: Tx, details: Details) -> Text {
  id = tx.new_id()
  db.tournaments.insert(id, Tournament { organizer_id: tx.user_id, details })
  timeline.add(edit db, edit tx, id, state.creation)
  id
}

export mutation update(edit db: State, edit tx: Tx, id: Text, change: Edit<Details>) -> Details {
  tournament = access.for_organizer(db, tx, id)
  details = change.over(tournament.details)
  db.tournaments.put(id, Tournament { ..tournament, details })
  if details.title != tournament.details.title {
    (was, now) = (isolated(tournament.details.title), isolated(details.title))
    timeline.add(edit db, edit tx, id, "renamed “{was}” to “{now}”")
  }

  if details.description != tournament.details.description {
    timeline.add(edit db, edit tx, id, "edited the description")
  }

  details
}

export mutation hand_over(edit db: State, edit tx: Tx, id: Text, member_id: Text) {
  tournament = access.for_handover(db, tx, id)
  account.check_is_active(tx, member_id)
  if member_id == tournament.organizer_id { return }
  db.tournaments.put(id, Tournament { ..tournament, organizer_id: member_id })
  timeline.add(edit db, edit tx, id, "made {showing.mention(db, :member(member_id))} the organizer")
}

// `seen` is the revision that the organizer saw.
export mutation delete(edit db: State, edit tx: Tx, id: Text, seen: Seen<Int>) {
  _ = access.for_deleting(db, tx, id)
  seen.check_unchanged(
    showing.revision(db, id),
    "This tournament has just changed. Take another look.",
  )
  db.tournaments.remove(id)
  _ = db.events.remove_range(:under(id))
  db.remove_shortlists(:under(id))
}
