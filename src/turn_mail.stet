// The mail that a tournament with a time limit sends. It waits in a queue, so it holds nothing up,
// and is written afresh at each try, so that one which is out of date isn't sent.
import error
import json { Json }
import smtp
import time
import server/backend { Tx }
import server/jobs
import server/mail
import ../share/time_limits
import ./mail_settings
import ./state { database }
import ./tournament { Tournament }

type Occasion = clock_started(deadline: Moment) | round_opened

// It's about whoever holds `rank` in a `round` of the tournament `id`.
data Notice { id: Text, round: Int, rank: Int, occasion: Occasion }

Occasion is Json
Notice is Json { is_saved = true }

data Notices {}

Notices is jobs.Queue {
  name = "turn mail"
  Value = Notice
}

pub fn announce_clock(edit tx: Tx, id: Str, tournament: Tournament) {
  deadline = tournament.deadline() else return
  round = tournament.turn()?.round else return
  rank = tournament.rounds()[round].turn() else return
  Notices {}.add(edit tx, id, Notice { id, round, rank, occasion: :clock_started(deadline) })
}

pub fn announce_round(edit tx: Tx, id: Str, tournament: Tournament) {
  Notices {}.remove_for(edit tx, id)  // Whatever is still waiting is about another round.
  if tournament.time_limit is none { return }
  round = tournament.turn()?.round else return
  first = tournament.rounds()[round].turn() else return
  for rank in first + 1..tournament.rounds()[round].top_half() {
    Notices {}.add(edit tx, id, Notice { id, round, rank, occasion: :round_opened })
  }
}

// Sends the queue's mail until the server stops.
pub fn send_all() {
  Notices {}.run_calls(database, :one_peer, job => send(job.value))
}

data Letter { member_id: Text, subject: Text, text: Text }

fn send(notice: Notice) {
  tournament = database.state().tournaments.get(notice.id) else return
  letter = letter_for(tournament, notice) else return
  member = database.members().get(letter.member_id) else return
  if member.disabled { return }

  // Their code to join went to this spelling, so it's the one that they've shown to be theirs.
  address = smtp.Address.parse_international(member.name.lower_ascii())
    else fail jobs.give_up(error.other("the member's address can't be mailed"))

  mailer = mail_settings.mailer()
  link: Href = "{mail_settings.site_url()}/tournaments/{notice.id}"
  message = smtp.Mail {
    sender: smtp.Mailbox { name: "", address: mailer.sender },
    to: [smtp.Mailbox { name: "", address }],
    subject: letter.subject,
    text: "{letter.text}\n\n{link}\n",
  }

  with mail.Transport = mailer.relay { jobs.require_sent(mail.try_send("", message)) }
}

// This is none if the notice is out of date, or has nobody to go to.
fn letter_for(tournament: Tournament, notice: Notice) -> Letter? {
  if tournament.turn()?.round != notice.round { return none }
  round = tournament.rounds()[notice.round]
  player = try round.ranking.players.get(notice.rank - 1)
  (title, limit) = (tournament.details.title, time_limits.in_words(try tournament.time_limit))
  :clock_started(deadline) = notice.occasion else {
    :member(member_id) = player else return none
    if not round.later_choosers().has(player) { return none }
    return Letter {
      member_id,
      subject: "Make a shortlist",
      text: "A round of “{title}” has opened, and you'll have {limit} to choose when your turn comes. Make a shortlist now, and it will choose for you.",
    }
  }

  if round.turn() != notice.rank or tournament.deadline() != deadline { return none }
  until = "{time.date(deadline)} at {"{time.time_of_day(deadline)}".first_bytes(5)} UTC"
  terms = "The time allowed is {limit}, until {until}. After that, the lowest-ranked opponent who's available is given."
  match player {
    :member(member_id) => Letter {
      member_id,
      subject: "It's your turn to choose",
      text: "It's your turn to choose an opponent in “{title}”. {terms}",
    }
    :guest(name) => Letter {
      member_id: tournament.organizer_id,
      subject: "It's a guest's turn to choose",
      text: "It's time to choose an opponent for {name} in “{title}”. {terms}",
    }
  }
}
