// Plays whole flights, and compares what each player reads with a plain model that's written from
// README.md. The model takes the seed's winds and targets, and none of the game's rules.
import random
import ./contest { Contest }
import ./course { Course }
import ./sky { Sky, Wind }

data PlainPilot {
  name: Text,
  x: Int,
  y: Int,
  layer: Int = 3,
  fuel: Int = 10,
  is_rising: Bool = false,
  order: Order? = none,
  drift: Text = "launching",
  points: Map<Text, Int> = Map(),  // by the target's letter
  has_left: Bool = false,
}

fn PlainPilot.region(self) -> Region {
  if @y < 10 {
    if @x < 15 { :south_west } else { :south_east }
  } else {
    if @x < 15 { :north_west } else { :north_east }
  }
}

fn PlainPilot.score(self) -> Int { @points.values().sum() }

fn PlainPilot.is_playing(self) -> Bool { not @has_left and @points.size < 3 }

fn PlainPilot.can(self, order: Order) -> Bool {
  @is_playing() and match order {
    :burn => @fuel > 0 and @layer < if @is_rising { 5 } else { 6 }
    :hold => true
    :vent => @layer > 1 and not @is_rising
  }
}

fn PlainPilot.fly(edit self, air: Sky) {
  if @is_rising { @layer += 1 }
  if @order == :vent { @layer -= 1 }
  if @order == :burn { @fuel -= 1 }
  @is_rising = @order == :burn
  @order = none

  Wind { direction, speed } = air.wind(@region(), @layer)
  @x = (@x + 30 + speed * (direction.label.count("E") - direction.label.count("W"))) % 30
  @y = (@y + 20 + speed * (direction.label.count("N") - direction.label.count("S"))) % 20
  @drift = "drifted {direction.label}{speed}"
}

// Returns what everyone is told, or none if the marker wouldn't score.
fn PlainPilot.drop(edit self, layout: Course) -> Text? {
  for target in Target.all {
    Position { x, y } = layout.position_of(target)
    (across, along) = ((@x - x).abs(), (@y - y).abs())
    miss = max(min(across, 30 - across), min(along, 20 - along))
    if miss > 3 or @points.has(target.letter) { continue }

    points = [100, 70, 40, 20][miss]
    @points[target.letter] = points
    place = ["right on", "1 square from", "2 squares from", "3 squares from"][miss]
    return "{@name} dropped a marker {place} {target.letter}, for {points} points."
  }

  none
}

fn PlainPilot.row(self, number: Int) -> Text {
  band = ["low", "middle", "high"][(@layer - 1) / 2]
  left = if @has_left { " (left)" } else { "" }
  "{number} {@name} {@x},{@y} {band} {@drift} {@score()} points{left}"
}

fn PlainPilot.scorecard(self) -> Text {
  marks = ["A", "B", "C"].map(letter => {
    if @points.get(letter) is some(points) { "{letter} {points}" } else { "{letter} -" }
  })

  "{@name} {marks.join(" ")} {@score()} points"
}

fn PlainPilot.instruments(self) -> List<Text> {
  lift = if @is_rising { ", rising to {@layer + 1} this turn" } else { "" }
  fuel = @fuel.with_noun("burn", "burns")
  orders = Order.all.filter(order => @can(order)).map(order => order.name).join(", ")
  [
    "You're over the {@region().label} in layer {@layer}{lift}, with {fuel} left.",
    if @is_playing() {
      "Your order? ({orders})"
    } else {
      "Your markers are all down. Enjoy the view."
    },
  ]
}

// The lines of a text without their padding, apart from the map, the winds and the targets.
fn plain_lines(text: Str) -> List<Text> {
  text.lines().map(line => line.words().list().join(" ")).filter(line => {
    line != ""
      and not ["|", "+", "20 25"].any(end => line.ends_with(end))
      and not ["Winds here:", "Targets:"].any(start => line.starts_with(start))
  })
}

// A cell such as `N1`, `N1/E1`, `N1?` or `?` is true of a layer.
fn is_true_cell(cell: Str, air: Sky, region: Region, layer: Layer) -> Bool {
  partner = if layer % 2 == 0 { layer - 1 } else { layer + 1 }
  if cell.strip_suffix("?") is some(hint) {
    return hint == "" or [layer, partner].any(each => air.wind(region, each).label() == hint)
  }

  cell.split('/').has(air.wind(region, layer).label())
}

fn expect_true_winds_here(text: Str, pilot: PlainPilot, air: Sky) {
  line = text.lines().first_where(line => line.starts_with("Winds here:")) else panic("no winds")
  for layer in 1..=6 {
    cell = line.words().get(layer + 1) else panic("too few layers")
    if layer == pilot.layer {
      expect cell == "[{layer}:{air.wind(pilot.region(), layer).label()}]"
    } else {
      expect cell.strip_prefix("{layer}:") is some(rest)
        and is_true_cell(rest, air, pilot.region(), layer)
    }
  }
}

fn expect_true_notebook(text: Str, air: Sky) {
  for layer in 1..=6 {
    cells = text.lines()[7 - layer].words().list()
    expect cells[0] == "{layer}"
    for column, region in Region.all { expect is_true_cell(cells[column + 2], air, region, layer) }
  }
}

// A pilot with no order is silent, and the turn then runs out of time.
data Move { order: Order?, tries_to_drop: Bool }

// The real contest and the model, side by side. `news` is what everyone should read next.
type Game {
  real: Contest,
  air: Sky,
  layout: Course,
  pilots: List<PlainPilot>,
  news: List<Text> = [],
}

fn Game.new(seed: Int, names: [Text]) -> Game {
  var rng = random.new(seed), real = Contest(60s)
  air = Sky.generate(edit rng)
  layout = Course.generate(edit rng)
  for name in names { real.join(name) }
  real.act(names[0], :start(seed))
  for name in names { _ = real.take_outbox(name) }

  pilots = names.map(name => PlainPilot { name, x: layout.launch.x, y: layout.launch.y })
  Game { real, air, layout, pilots }
}

fn Game.play(edit self, index: Size, move: Move) {
  edit pilot = @pilots[index]
  if pilot.has_left { return }

  if move.tries_to_drop {
    if pilot.drop(@layout) is some(notice) {
      @real.act(pilot.name, :drop)
      @news.push(notice)
    } else {
      expect @real.act(pilot.name, :drop) fails _
    }
  }

  order = move.order else return
  if pilot.can(order) {
    @real.act(pilot.name, :order(order))
    pilot.order = order
    @news.push("{pilot.name} chose to {order.name}.")
  } else {
    expect @real.act(pilot.name, :order(order)) fails _
  }
}

fn Game.end_turn(edit self) {
  if @pilots.any(pilot => pilot.is_playing() and pilot.order is none) {
    @real.end_turn_if_overdue(Clock.monotonic() + 60s)
    @news.push("Time's up. Anyone who hasn't chosen holds.")
  }

  for edit pilot in @pilots { pilot.fly(@air) }
}

// Takes the news, as each pilot who's still there should read it.
fn Game.take_news(edit self) -> List<(PlainPilot, List<Text>)> {
  news = replace(edit @news, [])
  @pilots
    .filter(pilot => not pilot.has_left)
    .map(
      pilot => (
        pilot,
        news.map(line => {
          (chooser, order) = line.cut_text(" chose to ")
          chosen = order else return copy line
          if chooser == pilot.name { "You chose to {chosen}" } else { "{chooser} has chosen." }
        }),
      )
    )
}

fn Game.expect_turn(edit self, number: Int) {
  @news.push("== Turn {number} of 24 ==")
  for index, pilot in @pilots { @news.push(pilot.row(index + 1)) }

  for (pilot, news) in @take_news() {
    text = @real.take_outbox(pilot.name).text
    expect plain_lines(text) == news + pilot.instruments()
    expect_true_winds_here(text, pilot, @air)
    @real.act(pilot.name, :notebook)
    expect_true_notebook(@real.take_outbox(pilot.name).text, @air)
  }
}

fn Game.expect_landing(edit self) {
  for edit pilot in @pilots {
    if not pilot.has_left and pilot.drop(@layout) is some(notice) { @news.push(notice) }
  }

  @news.push("== Landed ==")
  for pilot in @pilots.sorted_by(pilot => -pilot.score()) { @news.push(pilot.scorecard()) }

  for (pilot, news) in @take_news() {
    expect plain_lines(@real.take_outbox(pilot.name).text.cut_text("The true winds:").0) == news
  }
}

type Turn = Int where 0 <= it <= 24

// Bob goes last and keeps his markers, so every turn waits for him and all 24 are flown.
test "players read just what a plain model says that they should" (
  seed: Int,
  turns: [(Move, Move, Order?); 24],
  cat_leaves_at: Turn,
) {
  var game = Game(seed, ["ann", "cat", "bob"])
  for turn, (anns_move, cats_move, bobs_order) in turns {
    game.play(0, anns_move)
    game.play(1, cats_move)
    if turn == cat_leaves_at {
      game.real.leave("cat")
      game.pilots[1].has_left = true
      game.news.push("cat left. Pilots: ann, bob.")
    }

    game.play(2, Move { order: bobs_order, tries_to_drop: false })
    game.end_turn()
    if turn < 23 { game.expect_turn(turn + 2) } else { game.expect_landing() }
  }
}
