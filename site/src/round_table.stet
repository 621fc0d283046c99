// Draws a panel's seats around a table, each in its group's color.
import ../../share/groups { Group }
import ../../src/questions { Makeup }

// A seat is `open` until the draw.
type Filling = open | seated | invited | empty
data Seat { group: Group, filling: Filling }

const full_turn = 6.283185307179586
const ring_radius = 80.0

fn seats_of(row: Makeup, is_drawn: Bool) -> List<Seat> {
  List.filled_by(row.seats, i => Seat {
    group: row.group,
    filling: if is_drawn { filling_of(row, i) } else { :open },
  })
}

fn filling_of(row: Makeup, i: Int) -> Filling {
  if i < row.seated { :seated } else if i < row.seated + row.invited { :invited } else { :empty }
}

pub view RoundTable(makeup: List<Makeup>, is_drawn: Bool) {
  live seats = makeup.flat_map(row => seats_of(row, is_drawn))
  live seated = makeup.sum(row => row.seated)
  live figure = if is_drawn { "{@seated} of {@seats.size}" } else { "{@seats.size}" }
  live caption = if is_drawn { "seated" } else if @seats.size == 1 { "seat" } else { "seats" }

  // The seats shrink once they would touch.
  live radius = min(16.0, 0.42 * full_turn * ring_radius / F64(max(1, @seats.size)))

  <svg class="round-table" viewBox="-100 -100 200 200" role="img" aria-label="{@figure} {@caption}">
    <circle class="table" r="56"/>
    <text class="figure" y="2">{@figure}</text>
    <text class="caption" y="20">{@caption}</text>
    for i, seat in @seats key i {
      angle = full_turn * F64(i) / F64(@seats.size)
      <circle
        class="seat group-{seat.group.name} is-{seat.filling.name}"
        cx={ring_radius * angle.sin()}
        cy={-ring_radius * angle.cos()}
        r={@radius}
      />
    }
  </svg>
}
