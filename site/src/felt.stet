// The poker table, with each player's bounty at their seat.
import avatar { Avatar }
import icons { Icon }
import ../../src/board { Board, Seat }
import ./words

// A starting bounty is drawn as this many chips, and a stack stops growing at `most_chips`.
const chips_in_stake = 3
const most_chips = 10

pub view Felt(board: Board) {
  <div class="felt" class.crowded={board.seats.size > 10}>
    for side, seats in sides_of(board.seats) key side {
      <ul class="side side-{side}">
        for seat in seats { <Plate seat={seat} board={board}/> }
      </ul>
    }
    <div class="middle"><Middle board={board}/></div>
  </div>
}

// Deals the seats clockwise: one end, a long side, the other end and the other long side.
fn sides_of(seats: [Seat]) -> List<List<Seat>> {
  at_each_end = if seats.size >= 4 { 1 } else { 0 }
  half = seats.size.ceil_div(2)
  cuts = [0, at_each_end, half, half + at_each_end, seats.size]
  List.filled_by(4, side => seats[cuts[side]..cuts[side + 1]].list())
}

view Plate(seat: Seat, board: Board) {
  live has_won = board.winner_id == seat.id

  <li
    class="plate"
    class.out={seat.out_by is not none}
    class.starred={seat.is_most_wanted or @has_won}
    class.mine={seat.is_me}
  >
    if @has_won {
      <span class="ribbon">"Winner"</span>
    } else if seat.is_most_wanted {
      <span class="ribbon">"Most wanted"</span>
    }
    <Avatar name={seat.name}/>
    <span class="name" title={seat.name}>{seat.name}</span>
    if board.phase is :closed {
      <span class="amount">"+{seat.banked.with_commas()}"</span>
    } else if seat.out_by is none {
      <span class="amount">
        <Chips bounty={seat.bounty} stake={board.details.stake}/> {seat.bounty.with_commas()}
      </span>
    } else {
      <span class="amount">"Out"</span>
    }
  </li>
}

view Chips(bounty: Int, stake: Int) {
  <span class="chips" aria-hidden="true">
    for _ in 0..min(most_chips, bounty * chips_in_stake / stake) { <i></i> }
  </span>
}

view Middle(board: Board) {
  match board.phase {
    :seating => {
      <p class="eyebrow">"Seats are open"</p>
      <b>"{board.seats.size}"</b>
      <p>"seated so far"</p>
    }
    :playing => {
      <p class="eyebrow">"Still to be won"</p>
      <b>{board.seats.sum(seat => seat.bounty).with_commas()}</b>
      <p>"{board.seats.count(seat => seat.out_by is none)} of {board.seats.size} still in"</p>
    }
    :closed => {
      <Icon name={icons.trophy} class="trophy"/>
      <p class="eyebrow">
        if board.winner_id is none { "Called early" } else { "Night closed" }
      </p>
      <p>"{words.points(board.total)} banked"</p>
    }
  }
}
