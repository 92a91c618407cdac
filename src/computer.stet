// How a computer pilot chooses. It's given only the View that a person in its seat is shown, and
// remembers nothing from one turn to the next.
//
// It imagines a few skies that agree with its notebook, and tries some random routes in each. Then
// it gives the order whose best routes score most, on average.
import random
import ./balloon { Balloon, Order }
import ./course { Target, points_at }
import ./flight { View, turn_count }
import ./land { Position, Region }
import ./notebook { Notebook }
import ./pilot { Move }
import ./sky { Sky, band_of, top_layer }

// The time that a choice takes is in proportion to each of these three.
const sky_count = 8
const route_count = 16  // for each first order, in each sky
const route_turns = 8

// Points count for this much less with each turn that they're away, since the route is a guess.
const discount = 0.88

data Plan { order: Order, value: F64 }

pub fn choose(view: View, seat: Size) -> Move uses nothing {
  claim never panics
  claim terminates
  claim view.own.can_make(result, view.course)

  // Each seat imagines different skies, so that computer pilots go their own ways. No flight has
  // a negative seed, so none of these skies is a flight's by being drawn from the same numbers.
  luck = random.stream(-1 - seat, view.turns_flown)
  targets = Target.all
    .filter(target => not view.own.has_marked(target))
    .map(target => view.course.position_of(target))
  keeping = best_plan(view, targets, luck)

  target = view.course.target_in_reach(view.own.balloon.position)
  if target is some(near) and not view.own.has_marked(near) {
    spot = view.course.position_of(near)
    points = points_at(view.own.balloon.position.distance_to(spot))
    dropping = best_plan(view, targets.filter(other => other != spot), luck)
    if F64(points) + dropping.value >= keeping.value {
      return Move { drops: true, order: dropping.order }
    }
  }

  Move { drops: false, order: keeping.order }
}

// Every order meets the same skies and the same routes, so that luck doesn't choose between them.
fn best_plan(view: View, targets: [Position], luck: random.Rng) -> Plan {
  require targets.size <= 3
  claim view.own.balloon.obstacle_to(result.order) is none

  var best = Plan { order: :hold, value: value_of(:hold, view, targets, luck) }
  for order in [Order.vent, :burn] {
    if view.own.balloon.obstacle_to(order) is not none { continue }
    value = value_of(order, view, targets, luck)
    if value > best.value { best = Plan { order, value } }
  }

  best
}

fn value_of(order: Order, view: View, targets: [Position], luck: random.Rng) -> F64 {
  turns = min(route_turns, turn_count - view.turns_flown)
  var rng = copy luck, total = 0.0
  for _ in 0..sky_count {
    sky = imagine_sky(view.own.notebook, edit rng)
    start = view.own.balloon.after_turn(order, sky)
    var best = 0.0
    for _ in 0..route_count {
      best = max(best, try_route(start, turns, sky, targets, edit rng))
    }

    total += best
  }

  total / F64(sky_count)
}

fn imagine_sky(notebook: Notebook, edit rng: random.Rng) -> Sky {
  var sky = Sky.generate(edit rng)
  for region in Region.all {
    for layer in 1..=top_layer {
      is_heads = rng.chance(0.5)
      match notebook.entry(region, layer) {
        :known(wind) => sky.set_wind(region, layer, wind)
        :either(first, second) => sky.set_wind(region, layer, if is_heads { first } else { second })
        :hint(wind) => if is_heads { sky.set_wind(region, layer, wind) }
        :unknown => {}
      }
    }
  }

  sky
}

// What the markers would be worth if the balloon wandered from layer to layer, and dropped each
// one at the best moment.
fn try_route(
  start: Balloon,
  turns: Int,
  sky: Sky,
  targets: [Position],
  edit rng: random.Rng,
) -> F64 {
  var balloon = start, worths = [0.0; 3], weight = 1.0, aim = rng.between(1, top_layer)
  for _ in 0..turns {
    weight *= discount
    for index, target in targets {
      worths[index] = max(worths[index], weight * worth_at(balloon.position.distance_to(target)))
    }

    if rng.chance(0.3) { aim = rng.between(1, top_layer) }
    balloon = balloon.after_turn(order_toward(aim, balloon), sky)
  }

  worths[0] + worths[1] + worths[2]
}

// Out of reach, nearer is still a little better, which draws a balloon toward a distant target.
fn worth_at(distance: Size) -> F64 { F64(max(points_at(distance), 16 - distance)) }

fn order_toward(layer: Int, balloon: Balloon) -> Order {
  order: Order = if layer > balloon.lifted_layer() {
    :burn
  } else if layer < balloon.layer {
    :vent
  } else {
    :hold
  }

  if balloon.obstacle_to(order) is none { order } else { :hold }
}
