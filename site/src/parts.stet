// Small views that several screens draw.
import ../../share/overview { Seat }

pub view RankDisc(rank: Int) { <span class="rank">"#{rank}"</span> }

// A player's rank and name.
pub view PlayerName(seat: Seat) {
  <span class="player">
    <RankDisc rank={seat.rank}/>
    " "
    <b>{seat.name}</b>
    if seat.is_me { " " <small>"you"</small> }
  </span>
}
