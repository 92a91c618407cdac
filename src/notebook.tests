import ./sky { Direction }

const east = Wind { direction: :e, speed: 1 }
const north = Wind { direction: :n, speed: 1 }

fn notebook_of(clues: [Clue]) -> Notebook {
  var notebook = Notebook()
  for clue in clues { notebook.record(clue) }
  notebook
}

test "watching rivals narrows a band down, and feeling one layer settles both" {
  var notebook = notebook_of([:seen(:north_west, :low, east)])
  expect notebook.entry(:north_west, 1) == :hint(east)

  notebook.record(:seen(:north_west, :low, north))
  expect notebook.entry(:north_west, 1) == :either(east, north)

  notebook.record(:felt(:north_west, 2, east))
  expect notebook.entry(:north_west, 1) == :known(north)
  expect notebook.entry(:north_west, 2) == :known(east)
}

test "a clue says nothing about another region or band" {
  notebook = notebook_of([:seen(:north_west, :low, east), :felt(:north_west, 2, north)])
  expect notebook.entry(:north_east, 2) == :unknown
  expect notebook.entry(:north_west, 3) == :unknown
}

// The winds of a band's two layers fit the clues if each clue could have come from them.
fn fits(clues: [Clue], lower: Wind, upper: Wind) -> Bool {
  clues.all(clue => match clue {
    :felt(_, layer, wind) => wind == if layer == 3 { lower } else { upper }
    :seen(_, _, wind) => wind == lower or wind == upper
  })
}

test "an entry allows just the winds that a search of all pairs finds possible" {
  upper = each(east, north)
  all_clues: List<Clue> = [
    :seen(:south_east, :middle, upper),
    :felt(:south_east, 3, east),
    :seen(:south_east, :middle, east),
    :felt(:south_east, 4, upper),
  ]
  clues = all_clues.filter(_ => each(true, false))
  notebook = notebook_of(clues)

  winds =
    Direction.all.flat_map(direction => List.filled_by(3, i => Wind { direction, speed: i + 1 }))
  for wind in winds {
    expect notebook.entry(:south_east, 3).allows(wind)
      == winds.any(other => fits(clues, wind, other))
    expect notebook.entry(:south_east, 4).allows(wind)
      == winds.any(other => fits(clues, other, wind))
  }
}
