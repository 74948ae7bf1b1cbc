// Small views that several screens draw.
import ../../share/overview { Seat }
import ../../share/players { Player }

pub view RankDisc(rank: Int) { <span class="rank">"#{rank}"</span> }

// A player's rank and name.
pub view PlayerName(seat: Seat, me: Player) {
  <span class="player">
    <RankDisc rank={seat.rank}/>
    " "
    <b>{seat.name}</b>
    if seat.player == me { " " <small>"you"</small> }
  </span>
}
