// Draws the map as one pilot sees it, with north at the top.
import ./flight { View }
import ./land { Position, Row, height, width }

pub const legend = """
  On the map, @ is you, a digit is a rival and * is several rivals. A, B and C are
  the targets, and a marker scores on a dot. The four boxes are the regions. A
  balloon that drifts off one edge comes back at the other.

  """

pub fn draw(view: View) -> Text {
  border = "   +{"-".repeat(width + 1)}+{"-".repeat(width + 1)}+"
  var lines: List<Text> = [border]
  for y in reverse 0..height {
    lines.push("{"{y}".pad_start(2)} {draw_row(view, y)}")
    if y % (height / 2) == 0 { lines.push(border) }
  }

  lines.push("     0         5         10          15        20        25")
  lines.join("\n")
}

fn draw_row(view: View, y: Row) -> Text {
  var text = ""
  for x in 0..width {
    if x % (width / 2) == 0 { text.add("| ") }
    text.add(square(view, Position { x, y }).pad_end(2))
  }

  text + "|"
}

// A square is two characters wide, so that a balloon never hides the target under it.
fn square(view: View, position: Position) -> Text {
  balloon = balloon_at(view, position)
  target = view.course.target_in_reach(position) else return balloon
  if position == view.course.position_of(target) { return "{target.letter}{balloon}" }
  if balloon == "" and not view.own.has_marked(target) { "." } else { balloon }
}

fn balloon_at(view: View, position: Position) -> Text {
  if position == view.own.balloon.position { return "@" }
  index = view.pilots.find_where(pilot => pilot.position == position) else return ""
  if view.pilots.count(pilot => pilot.position == position) > 1 { "*" } else { "{index + 1}" }
}
