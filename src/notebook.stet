// A pilot's wind notebook: the clues that they've gathered, and what follows from them.
import ./land { Region }
import ./sky { Band, Layer, Sky, Wind, band_of }

// Every balloon's drift is recorded as `seen`, the pilot's own included.
pub type Clue =
  | felt(region: Region, layer: Layer, wind: Wind)  // The pilot was in that layer.
  | seen(region: Region, band: Band, wind: Wind)    // Someone drifted in one of the band's layers.

pub spec fn is_true(clue: Clue, sky: Sky) -> Bool {
  match clue {
    :felt(region, layer, wind) => sky.wind(region, layer) == wind
    :seen(region, band, wind) =>
      sky.wind(region, band.lower) == wind or sky.wind(region, band.upper) == wind
  }
}

// The clue that a pilot gets from being in that layer.
pub spec fn feeling(sky: Sky, region: Region, layer: Layer) -> Clue {
  :felt(region, layer, sky.wind(region, layer))
}

// What a notebook says about one layer of one region.
pub type Entry =
  | known(Wind)
  | either(Wind, Wind)
  | hint(Wind)  // It blows in this layer or in the band's other one, which rules nothing out.
  | unknown

pub fn Entry.allows(self, wind: Wind) -> Bool {
  match self {
    :known(only) => wind == only
    :either(first, second) => wind == first or wind == second
    :hint(_) | :unknown => true
  }
}

pub type Notebook { pub readonly clues: List<Clue> = [] }

pub fn Notebook.new() -> Notebook { Notebook {} }

pub spec fn Notebook.is_true_of(self, sky: Sky) -> Bool {
  every clue in @clues { is_true(clue, sky) }
}

pub fn Notebook.record(edit self, clue: Clue) {
  claim @clues == if (old @clues).has(clue) { old @clues } else { old @clues + [clue] }

  if not @clues.has(clue) { @clues.push(clue) }
}

// The clues after these have been recorded, in order.
pub spec fn recorded(clues: [Clue], new: [Clue]) -> [Clue] {
  claim every clue: Clue { result.has(clue) == (clues.has(clue) or new.has(clue)) }

  last = new.last() else return clues
  earlier = recorded(clues, new[..new.size - 1])
  if earlier.has(last) { earlier } else { earlier + [last] }
}

pub fn Notebook.entry(self, region: Region, layer: Layer) -> Entry {
  // It never rules out the wind of any sky that fits the clues.
  claim every sky: Sky {
    if @is_true_of(sky) { result.allows(sky.wind(region, layer)) }
  }

  // A hint is a drift that was really seen there.
  claim if result is :hint(wind) { @clues.has(:seen(region, band_of(layer), wind)) }

  // A wind that the pilot has felt is known.
  claim every wind: Wind {
    if @clues.has(:felt(region, layer, wind)) { result is :known(_) }
  }

  if @felt_wind(region, layer) is some(wind) { return :known(wind) }

  band = band_of(layer)
  other_layer = if layer == band.lower { band.upper } else { band.lower }
  if @felt_wind(region, other_layer) is some(other_wind) {
    // A rival who drifted any other way has to have been in this layer.
    return :known(@seen_wind(region, band, except: other_wind) else return :unknown)
  }

  first = @seen_wind(region, band, except: none) else return :unknown
  second = @seen_wind(region, band, except: first) else return :hint(first)
  :either(first, second)
}

fn Notebook.felt_wind(self, region: Region, layer: Layer) -> Wind? {
  claim if result is some(wind) { @clues.has(:felt(region, layer, wind)) }
  claim every wind: Wind {
    if @clues.has(:felt(region, layer, wind)) { result is not none }
  }

  for clue in @clues {
    if clue is :felt(place, height, wind) and place == region and height == layer { return wind }
  }

  none
}

fn Notebook.seen_wind(self, region: Region, band: Band, except: Wind?) -> Wind? {
  claim if result is some(wind) { @clues.has(:seen(region, band, wind)) and except != wind }

  for clue in @clues {
    if clue is :seen(place, height, wind)
        and place == region
        and height == band
        and except != wind {
      return wind
    }
  }

  none
}
