// The cloth on the floor, and how much of it can be seen.
import ./floor { spot_count }
import ./strip { Centimeters, PrintId, Strip, print_count }

// `throw` is the number of bolts that were thrown before this one.
pub data Layer { key throw: Int, strip: Strip }

// The layers are listed from the floor up.
pub type Pile { pub readonly layers: List<Layer>, pub readonly throws: Int }
  // Cloth always lies in the order it was thrown.
  claim every upper in 0..@layers.size {
    every lower in 0..upper { @layers[lower].throw < @layers[upper].throw }
  }
  claim every layer in @layers { layer.throw < @throws }

pub fn Pile.new() -> Pile { Pile { layers: [], throws: 0 } }

pub fn Pile.lay(edit self, take strip: Strip) {
  claim identical(@layers, old @layers + [Layer { throw: old @throws, strip }])
  claim @throws == old @throws + 1

  @layers.push(Layer { throw: @throws, strip })
  @throws += 1
}

pub fn Pile.pull_out(edit self, level: Int) {
  require 0 <= level < @layers.size
  claim identical(@layers, (old @layers)[..level] + (old @layers)[level + 1..])
  claim @throws == old @throws

  // It reveals the face-up cloth beneath it, except where some other strip lies over that too.
  spec before = old @layers
  claim every lower in 0..level {
    every spot in 0..spot_count {
      @is_in_view(lower, spot)
        == (before[lower].strip.side_at(spot) == :face and every above in lower + 1..before.size {
          above == level or before[above].strip.side_at(spot) is none
        })
    }
  }

  _ = @layers.remove(level)
}

// What a customer means by "in view": the strip is face up at this spot, and nothing lies over it.
pub spec fn Pile.is_in_view(self, level: Int, spot: Int) -> Bool {
  0 <= level < @layers.size
    and 0 <= spot < spot_count
    and @layers[level].strip.side_at(spot) == :face
    and every above in level + 1..@layers.size { @layers[above].strip.side_at(spot) is none }
}

// The level of the strip whose face can be seen at this spot, if any.
fn Pile.level_in_view(self, spot: Int) -> Int? {
  require 0 <= spot < spot_count
  claim every level: Int { (result == level) == @is_in_view(level, spot) }

  top = try @layers.find_last_where(layer => layer.strip.side_at(spot) is not none)
  if @layers[top].strip.side_at(spot) == :face { top } else { none }
}

// The area of each layer that's in view, in spots.
pub fn Pile.layer_areas(self) -> List<Int> {
  claim result.size == @layers.size
  claim every level in 0..@layers.size { result[level] == @layer_area(level) }

  var areas = List.filled(@layers.size, 0)
  for spot in 0..spot_count {
    invariant every level in 0..@layers.size {
      areas[level] == range_list(0, spot).count(done => @is_in_view(level, done))
    }

    if @level_in_view(spot) is some(level) { areas[level] += 1 }
  }

  areas
}

// The area of each print that's in view, in spots.
pub fn Pile.print_areas(self) -> List<Int> {
  claim result.size == print_count
  claim every print in 0..print_count { result[print] == @print_area(print) }

  var areas = List.filled(print_count, 0)
  for level, area in @layer_areas() { areas[@layers[level].strip.bolt.print] += area }

  areas
}

// The area of each print that would be in view with this strip on top.
pub fn Pile.areas_with(self, strip: Strip) -> List<Int> {
  claim result.size == print_count
  claim every print in 0..print_count { result[print] == @topped_with(strip).print_area(print) }

  @topped_with(strip).print_areas()
}

fn Pile.topped_with(self, strip: Strip) -> Pile {
  claim identical(result.layers, @layers + [Layer { throw: @throws, strip }])

  var pile = copy self
  pile.lay(strip)
  pile
}

// The area of each print that would be in view if one throw's strip were no longer than this.
pub fn Pile.areas_cut_short(self, throw: Int, length: Centimeters) -> List<Int> {
  var pile = Pile()
  for layer in @layers {
    pile.lay(if layer.throw == throw { layer.strip.up_to(length) } else { layer.strip })
  }

  pile.print_areas()
}

// The level of the lowest strip of this print that has any area in view.
pub fn Pile.lowest_in_view(self, print: PrintId) -> Int? {
  claim (result is none) == (@print_area(print) == 0)
  claim if result is some(level) {
    @area_if_print(level, print) > 0
      and every lower in 0..level { @area_if_print(lower, print) == 0 }
  }

  for level, area in @layer_areas() {
    if area > 0 and @layers[level].strip.bolt.print == print { return level }
  }

  none
}

pub spec fn Pile.layer_area(self, level: Int) -> Int {
  range_list(0, spot_count).count(spot => @is_in_view(level, spot))
}

pub spec fn Pile.print_area(self, print: Int) -> Int {
  range_list(0, @layers.size).sum(level => @area_if_print(level, print))
}

spec fn Pile.area_if_print(self, level: Int, print: Int) -> Int {
  if @layers.get(level)?.strip.bolt.print == print { @layer_area(level) } else { 0 }
}
