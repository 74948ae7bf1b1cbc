// Starting a tournament, and choosing opponents.
import calls { Seen }
import server/backend { Tx }
import ../share/overview { Turn }
import ../share/players { Player }
import ../share/results { Remark }
import ./access
import ./bracket { Bracket }
import ./round { Choice }
import ./state { State }
import ./tournament { Tournament }

// Someone may enter or leave as the organizer presses Start, so this takes the ranking they saw.
export mutation start(edit db: State, edit tx: Tx, id: Text, seen: Seen<List<Player>>) {
  tournament = access.for_organizer(db, tx, id)
  entrants = tournament.open_ranking()
  seen.check_unchanged(
    entrants.players,
    "The entrants have just changed. Check the ranking, and start again.",
  )
  db.tournaments.put(id, Tournament { ..tournament, stage: :started(Bracket(entrants)) })
}

// Without `seen`, an organizer whose screen was behind would choose for the wrong player.
export mutation choose(
  edit db: State,
  edit tx: Tx,
  id: Text,
  seen: Seen<Turn>,
  opponent: Player,
  remark: Remark = "",
) {
  tournament = access.for_chooser(db, tx, id, seen.value.chooser, remark)
  var bracket = tournament.bracket()
  if tournament.turn() != seen.value {
    fail calls.invalid("The turn has moved on, so that choice wasn't made.")
  }

  bracket.choose(opponent, Choice { made_by: tx.user_id, remark })
  db.tournaments.put(id, Tournament { ..tournament, stage: :started(bracket) })
}
