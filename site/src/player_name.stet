// A player's rank and name.
import ../../share/overview { Seat }
import ../../share/players { Player }

pub view PlayerName(seat: Seat, me: Player) {
  <span class="player">
    <span class="rank">"#{seat.rank}"</span>
    " "
    <b>{seat.mention()}</b>
    if seat.player == me { " " <small>"you"</small> }
  </span>
}
