// Starting a tournament, choosing opponents, and limiting how long that may take.
import calls { Edit, Seen }
import server/backend { Tx }
import ../share/overview { Turn }
import ../share/players { Player }
import ../share/results { Remark }
import ../share/time_limits { TimeLimit }
import ./access
import ./bracket { Bracket }
import ./round { Choice }
import ./showing
import ./state { State }
import ./timeline
import ./turns

// Someone may enter or leave as the organizer presses Start, so this takes the ranking they saw.
export mutation start(edit db: State, edit tx: Tx, id: Text, seen: Seen<List<Player>>) {
  tournament = access.for_organizer(db, tx, id)
  entrants = tournament.open_ranking()
  seen.check_unchanged(
    entrants.players,
    "The entrants have just changed. Check the ranking, and start again.",
  )
  turns.save_bracket(edit db, edit tx, id, tournament, Bracket(entrants))
  timeline.add(edit db, edit tx, id, "started the tournament with {entrants.size()} entrants")
}

// Without `seen`, an organizer whose screen was behind would choose for the wrong player.
export mutation choose(
  edit db: State,
  edit tx: Tx,
  id: Text,
  seen: Seen<Turn>,
  opponent: Player,
  remark: Remark = "",
) {
  tournament = access.for_chooser(db, tx, id, seen.value.chooser, remark)
  var bracket = tournament.bracket()
  if tournament.turn() != seen.value {
    fail calls.invalid("The turn has moved on, so that choice wasn't made.")
  }

  // The job that ends the turn may be a moment late.
  if tournament.is_out_of_time(tx.now) {
    fail calls.invalid("Time has run out, so that choice wasn't made.")
  }

  bracket.choose(opponent, Choice { made_by: tx.user_id, remark })
  turns.save_bracket(edit db, edit tx, id, tournament, bracket)
  timeline.add(edit db, edit tx, id, describe(db, tx.user_id, seen.value.chooser, opponent))
}

fn describe(db: State, user_id: Str, chooser: Player, opponent: Player) -> Text {
  deed = "chose {showing.mention(db, opponent)}"
  if chooser == :member(user_id) { deed } else { "{deed} for {showing.mention(db, chooser)}" }
}

export mutation set_time_limit(
  edit db: State,
  edit tx: Tx,
  id: Text,
  change: Edit<TimeLimit?>,
) -> TimeLimit? {
  tournament = access.for_organizer(db, tx, id)
  limit = change.over(tournament.time_limit)
  if limit == tournament.time_limit { return limit }
  turns.save(edit db, edit tx, id, tournament, tournament.with_time_limit(limit, tx.now))
  deed = if limit is some(minutes) {
    "set the time limit to {time_limits.in_words(minutes)} a turn"
  } else {
    "removed the time limit"
  }

  timeline.add(edit db, edit tx, id, deed)
  limit
}
