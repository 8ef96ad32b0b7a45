// A night's figures: who is worth chasing while it's played, and how it ended once it's closed.
import extra/data_table { Column, column }
import ../../src/board { Board, Seat }

pub view BountyTable(board: Board) {
  live is_closed = board.phase is :closed
  live title = if @is_closed { "How it ended" } else { "Worth chasing" }
  live seats = board.seats.sorted_by(seat => (-seat.bounty, seat.place else 0, -seat.banked))
  live columns = columns_for(@is_closed)
  live rows = data_table.table(@seats, seat => seat.id, @columns)
  live on_heads = board.seats.sum(seat => seat.bounty)
  live banked = board.seats.sum(seat => seat.banked)

  <h2>{@title}</h2>
  <data_table.Table table={@rows} label={@title} cards={false} class="figures">
    view cell(seat, field) {
      if field == "name" { <Player seat={seat}/> } else { {@rows.cell_text(seat, field)} }
    }
  </data_table.Table>
  if @rows.page_count > 1 { <data_table.Footer table={@rows}/> }
  <p class="muted ledger">
    "{@on_heads.with_commas()} on heads + {@banked.with_commas()} banked = "
    "the {board.total.with_commas()} that the evening started with"
  </p>
}

fn columns_for(is_closed: Bool) -> List<Column> {
  (player, banked) = (column("name", "Player", cell_class: "wrap"), column("banked", "Banked"))
  if is_closed {
    [column("place", "#", width: 56), player, column("knockouts", "KOs"), banked]
  } else {
    [player, column("bounty", "Bounty"), column("reward", "Pays"), banked]
  }
}

view Player(seat: Seat) {
  <a href="/players/{seat.id}" class.me={seat.is_me}>{seat.name}</a>
  if seat.out_by is some(victors) { <small class="muted">" out to {victors}"</small> }
}
