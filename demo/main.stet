// Plans the speed of a cart on a conveyor, which has to slow well before a tight bend.
import lookahead { Item, Profile }

const acceleration = 0.5  // In m/s², as is the next.
const braking = 0.25

// A place on the line. Its limit is in m/s, and its position in meters.
data Station { name: Text, position: F64, limit: F64 }

const line: List<Station> = [
  Station { name: "loader", position: 0.0, limit: 0.0 },
  Station { name: "scale", position: 2.0, limit: 2.0 },
  Station { name: "scanner", position: 5.0, limit: 2.0 },
  Station { name: "labeler", position: 8.0, limit: 2.0 },
  Station { name: "dryer", position: 12.0, limit: 2.0 },
  Station { name: "gate", position: 14.0, limit: 2.0 },
  Station { name: "bend start", position: 16.0, limit: 0.5 },
  Station { name: "bend end", position: 17.0, limit: 0.5 },
  Station { name: "sorter", position: 20.0, limit: 2.0 },
  Station { name: "chute", position: 24.0, limit: 0.0 },
]

// The speed at the faster end of a gap, if it changes at this rate all the way across.
fn faster_end(speed: F64, rate: F64, gap: Size) -> F64 {
  distance = line[gap + 1].position - line[gap].position
  (speed * speed + 2.0 * rate * distance).sqrt()
}

// Parcels scorch if they pass through the dryer too slowly.
fn plan(least_in_dryer: F64) -> Profile<F64> {
  items = line.map(station => Item {
    ceiling: station.limit,
    floor: if station.name == "dryer" { least_in_dryer } else { none },
  })

  lookahead.highest_by(
    items,
    rise_to: (gap, speed) => faster_end(speed, acceleration, gap),
    fall_from: (gap, speed) => faster_end(speed, braking, gap),
  )
}

fn print_plan(least_in_dryer: F64) {
  Console.print("With at least {least_in_dryer} m/s in the dryer:")
  profile = plan(least_in_dryer) catch :unmet_floors(conflicts) {
    for conflict in conflicts {
      Console.print(
        "  the {line[conflict.item].name} can't have {conflict.floor} m/s, since the "
          + "{line[conflict.cause].name} holds it to {conflict.highest.to_fixed(2)}"
      )
    }

    return
  }

  for at, speed in profile.values {
    cause = profile.causes[at]
    reason = if cause == at { "its own limit" } else { "held down by the {line[cause].name}" }
    Console.print("  {line[at].name.pad_end(10)}  {speed.to_fixed(2)} m/s  {reason}")
  }

  Console.print("")
  for phase in profile.phases {
    Console.print(
      "  {phase.direction.name} from {line[phase.first].name} to "
        + "{line[phase.last].name}, because of the {line[phase.cause].name}"
    )
  }
}

fn main() {
  print_plan(1.2)
  Console.print("")
  print_plan(1.8)
}
