// The mail that a tournament with a time limit sends. It waits in a queue, so it holds nothing up,
// and is written afresh at each try, so that one which is out of date isn't sent.
import error
import json { Json }
import smtp
import time
import server/backend { Tx }
import server/jobs
import ../share/time_limits
import ./mail_settings
import ./state { database }
import ./tournament { Tournament }

type Occasion = clock_started(deadline: Moment) | round_opened

// It's about whoever holds `rank` in a `round` of the tournament `id`.
data Notice { id: Text, round: Int, rank: Int, occasion: Occasion }

Occasion is Json
Notice is Json { is_saved = true }

data Notices {}

Notices is jobs.Queue {
  name = "turn mail"
  Value = Notice
}

pub fn announce_clock(edit tx: Tx, id: Str, tournament: Tournament) {
  deadline = tournament.deadline() else return
  round = tournament.turn()?.round else return
  rank = tournament.rounds()[round].turn() else return
  Notices {}.add(edit tx, id, Notice { id, round, rank, occasion: :clock_started(deadline) })
}

pub fn announce_round(edit tx: Tx, id: Str, tournament: Tournament) {
  Notices {}.remove_for(edit tx, id)  // Whatever is still waiting is about another round.
  if tournament.time_limit is none { return }
  index = tournament.turn()?.round else return
  round = tournament.rounds()[index]
  for player in round.later_choosers() {
    rank = round.ranking.rank_of(player) else panic("a chooser is in their round")
    Notices {}.add(edit tx, id, Notice { id, round: index, rank, occasion: :round_opened })
  }
}

// Sends the queue's mail until the server stops.
pub fn send_all() {
  Notices {}.run_calls(database, :one_peer, job => send(job.value))
}

fn send(notice: Notice) {
  tournament = database.state().tournaments.get(notice.id) else return
  if not is_still_true(notice, tournament) { return }
  letter = letter_for(notice, tournament) else return
  member = database.members().get(letter.member_id) else return
  if member.disabled { return }

  // Their code to join went to this spelling, so it's the one that they've shown to be theirs.
  address = smtp.Address.parse_international(member.name.lower_ascii())
    else fail jobs.give_up(error.other("the member's address can't be mailed"))

  mailer = mail_settings.mailer()
  link: Href = "{mail_settings.site_url()}/tournaments/{notice.id}"
  mailer.send(address, letter.subject, "{letter.text}\n\n{link}\n")
}

// Whether the turn that it tells of is still to come, or still running to the same deadline.
fn is_still_true(notice: Notice, tournament: Tournament) -> Bool {
  if tournament.time_limit is none or tournament.turn()?.round != notice.round { return false }
  round = tournament.rounds()[notice.round]
  match notice.occasion {
    :round_opened => round.ranking.players.get(notice.rank - 1) is some(player)
      and round.later_choosers().has(player)
    :clock_started(deadline) => round.turn() == notice.rank and tournament.deadline() == deadline
  }
}

// ## The letters

data Letter { member_id: Text, subject: Text, text: Text }

// For a notice that's still true. A guest can't make a shortlist, so nobody is told to.
fn letter_for(notice: Notice, tournament: Tournament) -> Letter? {
  title = tournament.details.title
  limit = time_limits.in_words(try tournament.time_limit)
  match (notice.occasion, tournament.rounds()[notice.round].ranking.holder(notice.rank)) {
    (:round_opened, :member(member_id)) => Letter {
      member_id,
      subject: "Make a shortlist",
      text: "A round of “{title}” has opened, and you'll have {limit} to choose when your turn comes. Make a shortlist now, and it will choose for you.",
    }
    (:round_opened, :guest(_)) => none
    (:clock_started(deadline), :member(member_id)) => Letter {
      member_id,
      subject: "It's your turn to choose",
      text: "It's your turn to choose an opponent in “{title}”. {terms(limit, deadline)}",
    }
    (:clock_started(deadline), :guest(name)) => Letter {
      member_id: tournament.organizer_id,
      subject: "It's a guest's turn to choose",
      text: "It's time to choose an opponent for {name} in “{title}”. {terms(limit, deadline)}",
    }
  }
}

fn terms(limit: Str, deadline: Moment) -> Text {
  time.TimeOfDay { hour, minute, .. } = time.time_of_day(deadline)
  until = "{time.date(deadline)} at {hour.zero_pad(2)}:{minute.zero_pad(2)} UTC"
  "The time allowed is {limit}, until {until}. After that, the lowest-ranked opponent who's available is given."
}
