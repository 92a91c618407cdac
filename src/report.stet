// What players read. It's all made from a View, so it can't give away more than that holds.
import ./balloon { Order }
import ./course { Target }
import ./flight { View, turn_count }
import ./land { Offset, Position }
import ./pilot { Appearance }

// Where things stand for one pilot, and what they can do next.
pub fn turn(view: View) -> Text {
  lines: List<Text> = [
    "\n== Turn {view.turns_flown + 1} of {turn_count} ==",
    pilot_table(view.pilots),
    own_balloon(view),
    targets(view),
    prompt(view),
  ]

  lines.join("\n") + "\n"
}

fn pilot_table(pilots: [Appearance]) -> Text {
  rows = List.filled_by(pilots.size, index => {
    pilot = pilots[index]
    drift = if pilot.last_drift is some(wind) { "drifted {wind.label()}" } else { "launching" }
    " {index + 1} {pilot.name.pad_end(12)}  {coordinates(pilot.position).pad_end(5)}"
      + "  {pilot.band.name.pad_end(6)}  {drift.pad_end(11)}  {pilot.score} points"
  })

  rows.join("\n")
}

fn own_balloon(view: View) -> Text {
  balloon = view.own.balloon
  lift = if balloon.is_rising { ", rising to {balloon.lifted_layer()} this turn" } else { "" }
  fuel = balloon.fuel.with_noun("burn", "burns")
  "You're over the {balloon.position.region().label} in layer {balloon.layer}{lift}, with {fuel} left."
}

fn targets(view: View) -> Text {
  parts = Target.all.map(target => {
    if view.own.has_marked(target) { return "{target.letter} marked" }
    offset = view.own.balloon.position.offset_to(view.course.position_of(target))
    "{target.letter} {directions(offset)}"
  })

  "Targets: {parts.join("; ")}."
}

fn directions(offset: Offset) -> Text {
  var parts = List<Text>()
  if offset.north != 0 {
    parts.push("{offset.north.abs()} {if offset.north > 0 { "north" } else { "south" }}")
  }

  if offset.east != 0 {
    parts.push("{offset.east.abs()} {if offset.east > 0 { "east" } else { "west" }}")
  }

  if parts.is_empty() { "right below you" } else { parts.join(", ") }
}

fn prompt(view: View) -> Text {
  if not view.own.is_competing() { return "Your markers are all down. Enjoy the view." }
  if view.own.order is some(order) {
    waiting = view.pilots.filter(pilot => pilot.is_choosing).map(pilot => pilot.name)
    return "You chose to {order.name}. Still choosing: {waiting.join(", ")}."
  }

  orders = Order.all.filter(order => view.own.balloon.obstacle_to(order) is none)
  "Your order? ({orders.map(order => order.name).join(", ")})"
}

fn coordinates(position: Position) -> Text { "{position.x},{position.y}" }

expect directions(Offset { east: -4, north: 2 }) == "2 north, 4 west"
expect directions(Offset { east: 1, north: -3 }) == "3 south, 1 east"
expect directions(Offset { east: 0, north: 0 }) == "right below you"
