// What players read. It never sees a Flight, so it can't give away a flight's secrets.
import ./balloon { Order }
import ./chart
import ./course { Target, points_at }
import ./flight { Outcome, View, turn_count }
import ./land { Offset, Position, Region }
import ./leg { Leg }
import ./notebook { Entry, Notebook }
import ./pilot { Appearance, Mark }
import ./sky { Layer, band_of, top_layer }

// Where things stand for one pilot, and what they can do next.
pub fn turn(view: View) -> Text {
  lines: List<Text> = [
    "\n== Turn {view.turns_flown + 1} of {turn_count} ==",
    chart.draw(view),
    pilot_table(view.pilots),
    own_balloon(view),
    winds_here(view),
    targets(view),
    prompt(view),
  ]

  lines.join("\n") + "\n"
}

fn pilot_table(pilots: [Appearance]) -> Text {
  rows = List.filled_by(pilots.size, index => {
    pilot = pilots[index]
    drift = if pilot.last_drift is some(wind) { "drifted {wind.label()}" } else { "launching" }
    " {index + 1} {pilot.name.pad_end(12)}  {coordinates(pilot.position).pad_end(5)}"
      + "  {pilot.band.name.pad_end(6)}  {drift.pad_end(11)}  {pilot.score} points"
      + computer_tag(pilot)
      + if pilot.has_left { "  (left)" } else { "" }
  })

  rows.join("\n")
}

fn computer_tag(pilot: Appearance) -> Str {
  if pilot.is_computer { "  (computer)" } else { "" }
}

fn own_balloon(view: View) -> Text {
  balloon = view.own.balloon
  lift = if balloon.is_rising { ", rising to {balloon.lifted_layer()} this turn" } else { "" }
  fuel = balloon.fuel.with_noun("burn", "burns")
  "You're over the {balloon.position.region().label} in layer {balloon.layer}{lift}, with {fuel} left."
}

// The notebook's page for the region that the pilot is over, with their own layer in brackets.
fn winds_here(view: View) -> Text {
  balloon = view.own.balloon
  cells = List.filled_by(top_layer, index => {
    layer = index + 1
    cell = "{layer}:{entry_label(view.own.notebook.entry(balloon.position.region(), layer))}"
    if layer == balloon.layer { "[{cell}]" } else { cell }
  })

  "Winds here: {cells.join("  ")}"
}

fn entry_label(entry: Entry) -> Text {
  match entry {
    :known(wind) => wind.label()
    :either(first, second) => "{first.label()}/{second.label()}"
    :hint(wind) => "{wind.label()}?"
    :unknown => "?"
  }
}

pub fn notebook(book: Notebook) -> Text {
  wind_table((region, layer) => entry_label(book.entry(region, layer))) + """
    NE2 blows 2 squares a turn toward the north-east. N1/E1 is one of those two.
    N1? means that N1 blows in this band, but maybe in its other layer.

    """
}

// A row for each layer, from the top down, and a column for each region.
fn wind_table(label: fn(Region, Layer) -> Text) -> Text {
  var text = table_row("layer", Region.all.map(region => "{region.label}"))
  for layer in reverse 1..top_layer + 1 {
    cells = Region.all.map(region => label(region, layer))
    text.add(table_row("{layer} {band_of(layer).name}", cells))
  }

  text
}

fn table_row(heading: Str, cells: [Text]) -> Text {
  row = " {heading.pad_end(10)}{cells.map(cell => cell.pad_end(12)).join("")}"
  "{row.trim_end()}\n"
}

// The widths are fixed, so that a row reads the same however many come after it.
table LogColumn | width: Size {
  turn          | 6
  order         | 7
  layer         | 7
  band          | 8
  over          | 12
  drift         | 7
  to            | 7
  burns         | 5
}

pub fn log(name: Str, legs: [Leg]) -> Text {
  var text = "Log of {name}:\n" + log_row(column => "{column.name}")
  for index, leg in legs {
    text.add(log_row(column => log_cell(column, index + 1, leg) else "-"))
  }

  text
}

fn log_row(cell: fn(LogColumn) -> Text) -> Text {
  row = LogColumn.all.map(column => cell(column).pad_end(column.width)).join("")
  " {row.trim_end()}\n"
}

// Returns none for a rival's secret, and for an order that wasn't given.
fn log_cell(column: LogColumn, number: Int, leg: Leg) -> Text? {
  match column {
    :turn => "{number}"
    :order => "{(try leg.secrets?.order).name}"
    :layer => "{try leg.secrets?.layer}"
    :band => "{leg.band.name}"
    :over => "{leg.over.label}"
    :drift => leg.drift.label()
    :to => coordinates(leg.to)
    :burns => "{try leg.secrets?.fuel}"
  }
}

fn targets(view: View) -> Text {
  parts = Target.all.map(target => {
    if view.own.has_marked(target) { return "{target.letter} marked" }
    offset = view.own.balloon.position.offset_to(view.course.position_of(target))
    points = points_at(view.own.balloon.position.distance_to(view.course.position_of(target)))
    offer = if points > 0 { " (`drop {points}` scores {points})" } else { "" }
    "{target.letter} {directions(offset)}{offer}"
  })

  "Targets: {parts.join("; ")}."
}

fn directions(offset: Offset) -> Text {
  var parts = List<Text>()
  if offset.north != 0 {
    parts.push("{offset.north.abs()} {if offset.north > 0 { "north" } else { "south" }}")
  }

  if offset.east != 0 {
    parts.push("{offset.east.abs()} {if offset.east > 0 { "east" } else { "west" }}")
  }

  if parts.is_empty() { "right below you" } else { parts.join(", ") }
}

fn prompt(view: View) -> Text {
  if not view.own.is_competing() { return "Your markers are all down. Enjoy the view." }
  if view.own.order is some(order) {
    waiting = view.pilots.filter(pilot => pilot.is_choosing).map(pilot => pilot.name)
    return "You chose to {order.name}. Still choosing: {waiting.join(", ")}."
  }

  orders = Order.all.filter(order => view.own.balloon.obstacle_to(order) is none)
  "Your order? ({orders.map(order => order.name).join(", ")})"
}

pub fn mark(mark: Mark) -> Text {
  miss = mark.distance.with_noun("square", "squares")
  place = if mark.distance == 0 { "right on" } else { "{miss} from" }
  "{mark.pilot} dropped a marker {place} {mark.target.letter}, for {mark.points} points.\n"
}

pub fn marks(dropped: [Mark]) -> Text { dropped.map(each => mark(each)).join("") }

pub fn landing(outcome: Outcome) -> Text {
  var text = "\n== Landed ==\n"
  for pilot in outcome.pilots.sorted_by(pilot => -pilot.score) {
    cells = Target.all.map(target => {
      points = if pilot.marks[Int(target)] is some(scored) { "{scored}" } else { "-" }
      "{target.letter} {points.pad_end(3)}"
    })

    text.add(
      " {pilot.name.pad_end(12)}  {cells.join("  ")}  {pilot.score} points{computer_tag(pilot)}\n"
    )
  }

  text.add("The true winds:\n")
  text.add(wind_table((region, layer) => outcome.sky.wind(region, layer).label()))
  text.add(match outcome.winners() {
    [] => "Nobody scored, so the wind wins.\n"
    [winner] => "{winner.name} wins!\n"
    winners => "The win is shared by {winners.map(pilot => pilot.name).join(", ")}.\n"
  })

  text + "Say `start` for a new sky, or `start {outcome.seed}` to fly this one again.\n"
}

fn coordinates(position: Position) -> Text { "{position.x},{position.y}" }

expect directions(Offset { east: -4, north: 2 }) == "2 north, 4 west"
expect directions(Offset { east: 1, north: -3 }) == "3 south, 1 east"
expect directions(Offset { east: 0, north: 0 }) == "right below you"
