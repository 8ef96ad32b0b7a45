// Who is most wanted, for a phone, where the figures are out of sight below the drawn table.
import locale
import ../../src/board { Seat }

pub view MostWanted(seats: List<Seat>) {
  live wanted = seats.filter(seat => seat.is_most_wanted)

  if @wanted.first() is some(first) {
    <p class="wanted narrow-only">
      <b>{locale.list(@wanted.map(seat => seat.name))}</b>
      if @wanted.size == 1 { " is most wanted, with " } else { " are most wanted, each with " }
      "a bounty of {first.bounty.with_commas()} that pays {first.reward.with_commas()}."
    </p>
  }
}
