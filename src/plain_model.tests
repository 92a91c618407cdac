// Plays whole flights, and compares what each player reads with a plain model that's written from
// README.md. The model takes the seed's winds and targets, and none of the game's rules.
import random
import ./balloon { Order }
import ./command { Name }
import ./computer
import ./contest { Contest }
import ./course { Course, Points, Target }
import ./flight { Flight }
import ./land { Position, Region }
import ./pilot { Move }
import ./sky { Layer, Sky, Wind }

data PlainPilot {
  name: Text,
  x: Int,
  y: Int,
  is_computer: Bool,
  layer: Int = 3,
  fuel: Int = 10,
  is_rising: Bool = false,
  order: Order? = none,
  drift: Text = "launching",
  points: Map<Text, Int> = Map(),  // by the target's letter
  has_left: Bool = false,
  gets_last_drop: Bool = true,
  log: List<List<Text>> = [],  // each row's cells
}

fn PlainPilot.region(self) -> Region {
  if @y < 10 {
    if @x < 15 { :south_west } else { :south_east }
  } else {
    if @x < 15 { :north_west } else { :north_east }
  }
}

fn PlainPilot.score(self) -> Int { @points.values().sum() }

fn PlainPilot.is_playing(self) -> Bool { not @has_left and @points.size < 3 }

fn PlainPilot.can(self, order: Order) -> Bool {
  @is_playing() and match order {
    :burn => @fuel > 0 and @layer < if @is_rising { 5 } else { 6 }
    :hold => true
    :vent => @layer > 1 and not @is_rising
  }
}

fn PlainPilot.fly(edit self, air: Sky) {
  if @is_rising { @layer += 1 }
  if @order == :vent { @layer -= 1 }
  if @order == :burn { @fuel -= 1 }
  @is_rising = @order == :burn
  given: Text = @order.take()?.name else "-"

  over = @region()
  Wind { direction, speed } = air.wind(over, @layer)
  @x = (@x + 30 + speed * (direction.label.count("E") - direction.label.count("W"))) % 30
  @y = (@y + 20 + speed * (direction.label.count("N") - direction.label.count("S"))) % 20
  @drift = "drifted {direction.label}{speed}"
  @log.push([
    "{@log.size + 1}",
    given,
    "{@layer}",
    band_name(@layer),
    over.label,
    "{direction.label}{speed}",
    "{@x},{@y}",
    "{@fuel}",
  ])
}

// Each cell begins under its heading. Rivals never see an order, a layer or the fuel.
fn PlainPilot.log_for(self, reader: Str) -> Text {
  headings = " turn  order  layer  band    over        drift  to     burns"
  var text = "Log of {@name}:\n{headings}\n"
  for cells in @log {
    var line = ""
    for index, heading in headings.words().list() {
      is_secret = reader != @name and heading is "order" | "layer" | "burns"
      line = line.pad_end(headings.cut_text(heading).0.size)
      line.add(if is_secret { "-" } else { cells[index] })
    }

    text.add("{line}\n")
  }

  text
}

// The steps from one square of a ring to another, the shorter way. A tie goes backward.
fn steps(from: Int, to: Int, ring_size: Int) -> Int {
  forward = (to - from + ring_size) % ring_size
  if 2 * forward < ring_size { forward } else { forward - ring_size }
}

fn squares_between(x: Int, y: Int, spot: Position) -> Int {
  max(steps(x, spot.x, 30).abs(), steps(y, spot.y, 20).abs())
}

const points_by_miss = [100, 70, 40, 20]

// Returns what everyone is told, or none if the marker wouldn't score, or not enough.
fn PlainPilot.drop(edit self, layout: Course, wanted: Int = 0) -> Text? {
  for target in Target.all {
    miss = squares_between(@x, @y, layout.position_of(target))
    if miss > 3 or @points.has(target.letter) { continue }

    points = points_by_miss[miss]
    if points < wanted { continue }
    @points[target.letter] = points
    place = ["right on", "1 square from", "2 squares from", "3 squares from"][miss]
    return "{@name} dropped a marker {place} {target.letter}, for {points} points."
  }

  none
}

fn band_name(layer: Int) -> Str { ["low", "middle", "high"][(layer - 1) / 2] }

fn PlainPilot.tag(self) -> Str {
  if @is_computer { " (computer)" } else { "" }
}

fn PlainPilot.row(self, number: Int) -> Text {
  left = if @has_left { " (left)" } else { "" }
  "{number} {@name} {@x},{@y} {band_name(@layer)} {@drift} {@score()} points{left}{@tag()}"
}

fn PlainPilot.scorecard(self) -> Text {
  marks = ["A", "B", "C"].map(letter => {
    if @points.get(letter) is some(points) { "{letter} {points}" } else { "{letter} -" }
  })

  "{@name} {marks.join(" ")} {@score()} points{@tag()}"
}

fn PlainPilot.bearing(self, target: Target, spot: Position) -> Text {
  if @points.has(target.letter) { return "marked" }

  (east, north) = (steps(@x, spot.x, 30), steps(@y, spot.y, 20))
  legs = [(north, "north"), (-north, "south"), (east, "east"), (-east, "west")].filter_map(
    ((count, way)) => if count > 0 { "{count} {way}" } else { none }
  )
  miss = squares_between(@x, @y, spot)
  route: Text = if miss == 0 { "right below you" } else { legs.join(", ") }
  points = points_by_miss.get(miss) else return route
  "{route} (`drop {points}` scores {points})"
}

fn PlainPilot.instruments(self, layout: Course) -> List<Text> {
  lift = if @is_rising { ", rising to {@layer + 1} this turn" } else { "" }
  fuel = @fuel.with_noun("burn", "burns")
  orders = Order.all.filter(order => @can(order)).map(order => order.name).join(", ")
  bearings =
    Target.all.map(target => "{target.letter} {@bearing(target, layout.position_of(target))}")
  [
    "You're over the {@region().label} in layer {@layer}{lift}, with {fuel} left.",
    "Targets: {bearings.join("; ")}.",
    if @is_playing() {
      "Your order? ({orders})"
    } else {
      "Your markers are all down. Enjoy the view."
    },
  ]
}

// The lines of a text without their padding, apart from the map and the winds.
fn plain_lines(text: Str) -> List<Text> {
  text.lines().map(line => line.words().list().join(" ")).filter(line => {
    line != ""
      and not ["|", "+", "20 25"].any(end => line.ends_with(end))
      and not line.starts_with("Winds here:")
  })
}

// A cell such as `N1`, `N1/E1`, `N1?` or `?` is true of a layer.
fn is_true_cell(cell: Str, air: Sky, region: Region, layer: Layer) -> Bool {
  partner = if layer % 2 == 0 { layer - 1 } else { layer + 1 }
  if cell.strip_suffix("?") is some(hint) {
    return hint == "" or [layer, partner].any(each => air.wind(region, each).label() == hint)
  }

  cell.split('/').has(air.wind(region, layer).label())
}

fn expect_true_winds_here(text: Str, pilot: PlainPilot, air: Sky) {
  line = text.lines().first_where(line => line.starts_with("Winds here:")) else panic("no winds")
  for layer in 1..=6 {
    cell = line.words().get(layer + 1) else panic("too few layers")
    if layer == pilot.layer {
      expect cell == "[{layer}:{air.wind(pilot.region(), layer).label()}]"
    } else {
      expect cell.strip_prefix("{layer}:") is some(rest)
        and is_true_cell(rest, air, pilot.region(), layer)
    }
  }
}

fn expect_true_notebook(text: Str, air: Sky) {
  for layer in 1..=6 {
    cells = text.lines()[7 - layer].words().list()
    expect cells[0] == "{layer}"
    for column, region in Region.all { expect is_true_cell(cells[column + 2], air, region, layer) }
  }
}

// What a person tries in a turn, which may be refused. One with no order is silent, and the turn
// then runs out of time.
data Attempt { order: Order?, tries_to_drop: Bool, wanted: Points = 0 }

// The real contest and the model, side by side. `news` is what everyone should read next. `twin`
// is the same flight with a person in every seat, and the model's computer pilots choose from what
// those people would see.
type Game {
  real: Contest,
  twin: Flight,
  air: Sky,
  layout: Course,
  pilots: List<PlainPilot>,
  news: List<Text> = [],
}

fn Game.new(seed: Int, names: [Text], computers: [Text] = []) -> Game {
  var rng = random.new(seed), real = Contest(60s)
  air = Sky.generate(edit rng)
  layout = Course.generate(edit rng)
  for name in names {
    if computers.has(name) { real.invite(name) } else { real.join(name) }
  }

  real.act(names[0], :start(seed))
  for name in names { _ = real.take_outbox(name) }

  pilots = names.map(name => PlainPilot {
    name,
    x: layout.launch.x,
    y: layout.launch.y,
    is_computer: computers.has(name),
  })

  Game { real, twin: Flight(seed, names.map(name => Name(name))), air, layout, pilots }
}

fn Game.advice(self, index: Size) -> Move {
  computer.choose(@twin.view(@pilots[index].name), index)
}

// The real contest has done this by itself.
fn Game.play_computers(edit self) {
  for index in 0..@pilots.size {
    if not @pilots[index].is_computer or not @pilots[index].is_playing() { continue }
    move = @advice(index)
    edit pilot = @pilots[index]
    if move.drops {
      @news.push(pilot.drop(@layout) else panic("a computer pilot's drop scores"))
      _ = @twin.drop_marker(pilot.name)
    }

    if not pilot.is_playing() { continue }
    expect pilot.can(move.order)
    pilot.order = move.order
    @twin.give_order(pilot.name, move.order)
  }
}

fn Game.play(edit self, index: Size, attempt: Attempt) {
  edit pilot = @pilots[index]
  if pilot.has_left { return }

  if attempt.tries_to_drop {
    if pilot.drop(@layout, attempt.wanted) is some(notice) {
      @real.act(pilot.name, :drop(attempt.wanted))
      _ = @twin.drop_marker(pilot.name)
      @news.push(notice)
    } else {
      expect @real.act(pilot.name, :drop(attempt.wanted)) fails _
    }
  }

  order = attempt.order else return
  if pilot.can(order) {
    @real.act(pilot.name, :order(order))
    @twin.give_order(pilot.name, order)
    pilot.order = order
    @news.push("{pilot.name} chose to {order.name}.")
  } else {
    expect @real.act(pilot.name, :order(order)) fails _
  }
}

fn Game.leave(edit self, index: Size) {
  @real.leave(@pilots[index].name)
  @twin.leave(@pilots[index].name)
  @pilots[index].has_left = true
  @pilots[index].gets_last_drop = @pilots[index].log.size == 23 and @pilots[index].order is not none
  names = @pilots.filter(pilot => not pilot.has_left).map(pilot => "{pilot.name}{pilot.tag()}")
  @news.push("{@pilots[index].name} left. Pilots: {names.join(", ")}.")
}

fn Game.end_turn(edit self) {
  if @pilots.any(pilot => pilot.is_playing() and pilot.order is none) {
    @real.end_turn_if_overdue(Clock.monotonic() + 60s)
    @news.push("Time's up. Anyone who hasn't chosen holds.")
  }

  for edit pilot in @pilots { pilot.fly(@air) }
  @twin.fly_turn()
}

// Takes the news, as each person who's still there should read it.
fn Game.take_news(edit self) -> List<(PlainPilot, List<Text>)> {
  news = replace(edit @news, [])
  @pilots
    .filter(pilot => not pilot.has_left and not pilot.is_computer)
    .map(
      pilot => (
        pilot,
        news.map(line => {
          (chooser, order) = line.cut_text(" chose to ")
          chosen = order else return copy line
          if chooser == pilot.name { "You chose to {chosen}" } else { "{chooser} has chosen." }
        }),
      )
    )
}

fn Game.square(self, viewer: PlainPilot, x: Int, y: Int) -> Text {
  var sign = ""
  for index, pilot in @pilots {
    if (pilot.x, pilot.y) == (x, y) {
      sign = if sign == "" { "{index + 1}" } else { "*" }
    }
  }

  if (viewer.x, viewer.y) == (x, y) { sign = "@" }
  for target in Target.all {
    miss = squares_between(x, y, @layout.position_of(target))
    if miss == 0 { return "{target.letter}{sign}" }
    if miss <= 3 and sign == "" and not viewer.points.has(target.letter) { return "." }
  }

  sign
}

fn Game.expect_map(self, text: Str, viewer: PlainPilot) {
  rows = text.lines().filter(line => line.ends_with("|"))
  expect rows.size == 20
  for y in 0..20 {
    squares = rows[19 - y][3..].replace("| ", "")
    for x in 0..30 {
      expect squares[2 * x..2 * x + 2].trim() == @square(viewer, x, y)
    }
  }
}

fn Game.expect_turn(edit self, number: Int) {
  @news.push("== Turn {number} of 24 ==")
  for index, pilot in @pilots { @news.push(pilot.row(index + 1)) }

  for (pilot, news) in @take_news() {
    text = @real.take_outbox(pilot.name).text
    expect plain_lines(text) == news + pilot.instruments(@layout)
    @expect_map(text, pilot)
    expect_true_winds_here(text, pilot, @air)
    @real.act(pilot.name, :notebook)
    expect_true_notebook(@real.take_outbox(pilot.name).text, @air)
    @expect_logs(pilot, number)
  }
}

// A log has all of the earlier rows, so it's enough to read a different pilot's in each turn.
fn Game.expect_logs(edit self, reader: PlainPilot, number: Int) {
  other = @pilots[number % @pilots.size]
  @real.act(reader.name, :log(none))
  @real.act(reader.name, :log(Name(other.name)))
  expect @real.take_outbox(reader.name).text
    == reader.log_for(reader.name) + other.log_for(reader.name)
}

fn Game.verdict(self) -> Text {
  best = @pilots.map(pilot => pilot.score()).max()
  if best == 0 { return "Nobody scored, so the wind wins." }
  names = @pilots.filter(pilot => pilot.score() == best).map(pilot => pilot.name)
  if names.size == 1 { "{names[0]} wins!" } else { "The win is shared by {names.join(", ")}." }
}

fn Game.expect_landing(edit self, seed: Int) {
  for edit pilot in @pilots {
    if pilot.gets_last_drop and pilot.drop(@layout) is some(notice) { @news.push(notice) }
  }

  @news.push("== Landed ==")
  for pilot in @pilots.sorted_by(pilot => -pilot.score()) { @news.push(pilot.scorecard()) }

  @news.push("The true winds:")
  @news.push("layer north-west north-east south-west south-east")
  for layer in reverse 1..7 {
    winds = Region.all.map(region => @air.wind(region, layer).label())
    @news.push("{layer} {band_name(layer)} {winds.join(" ")}")
  }

  @news.push(@verdict())
  @news.push("Say `start` for a new sky, or `start {seed}` to fly this one again.")

  for (pilot, news) in @take_news() {
    expect plain_lines(@real.take_outbox(pilot.name).text) == news
  }
}

type Turn = Int where 0 <= it <= 24
type RivalCount = Int where 1 <= it <= 7

const rival_names: List<Text> = ["ann", "cat", "dan", "eve", "fay", "gus", "twelve-chars"]

// Bob goes last and keeps his markers, so every turn waits for him and all 24 are flown.
test "players read just what a plain model says that they should" (
  seed: Int,
  rival_count: RivalCount,
  turns: [([Attempt; 7], Order?); 24],
  leaver: u8,
  leaves_at: Turn,
) {
  set_time_limit(120s)  // Up to eight players each read 24 maps.
  var game = Game(seed, rival_names[..rival_count] + ["bob"])
  for turn, (attempts, bobs_order) in turns {
    for index in 0..rival_count { game.play(index, attempts[index]) }
    if turn == leaves_at { game.leave(Int(leaver) % rival_count) }

    game.play(rival_count, Attempt { order: bobs_order, tries_to_drop: false })
    game.end_turn()
    if turn < 23 { game.expect_turn(turn + 2) } else { game.expect_landing(seed) }
  }
}

type ComputerCount = Int where 1 <= it <= 6

// Ann flies as well as a computer pilot, so she often runs out of markers. Bob keeps his, but may
// leave. Returns how many turns the computer pilots flew by themselves.
fn fly_beside_computers(
  seed: Int,
  count: ComputerCount,
  bobs_orders: [Order?; 24],
  leaves_at: Turn,
) -> Int {
  bob = count + 1
  var game = Game(seed, rival_names[..bob] + ["bob"], computers: rival_names[1..bob]), unseen = 0
  for turn, bobs_order in bobs_orders {
    game.play_computers()
    if game.pilots.any(pilot => pilot.is_playing() and not pilot.is_computer) {
      if turn > 0 { game.expect_turn(turn + 1) }
      advice = game.advice(0)
      game.play(0, Attempt { order: advice.order, tries_to_drop: advice.drops })
      if turn == leaves_at { game.leave(bob) }
      game.play(bob, Attempt { order: bobs_order, tries_to_drop: false })
    } else {
      unseen += 1
    }

    if not game.pilots.any(pilot => pilot.is_playing()) { break }
    game.end_turn()
  }

  game.expect_landing(seed)
  unseen
}

test "people read just what the model says that they should, beside computer pilots" (
  seed: Int,
  count: ComputerCount,
  bobs_orders: [Order?; 24],
  leaves_at: Turn,
) {
  set_time_limit(120s)  // Each computer pilot's every move is worked out twice.
  _ = fly_beside_computers(seed, count, bobs_orders, leaves_at)
}

test "the model agrees when the computer pilots fly the rest" {
  set_time_limit(120s)
  unseen =
    List.filled_by(10, seed => fly_beside_computers(seed, 3, [:hold; 24], leaves_at: 2 * seed))
  expect unseen.count(turns => turns > 0) >= 2
}
