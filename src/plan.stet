// A plan: one pallet, one kind of carton, and the layers from the bottom up.
import ./geometry { Extent, Rect, max_side }
import ./layer { Layer }

pub const max_grams = 1_000_000
pub const max_height_limit = 10_000
pub const max_grams_limit = 100_000_000

pub type Height = Int where 1 <= it <= max_side
pub type Grams = Int where 1 <= it <= max_grams
pub type Percent = Int where 1 <= it <= 100
pub type HeightLimit = Int where 1 <= it <= max_height_limit
pub type GramsLimit = Int where 1 <= it <= max_grams_limit

// Height and weight include the pallet. Load is what one carton carries, without its own weight.
pub data Limits {
  height: HeightLimit? = none,
  weight: GramsLimit? = none,
  load: GramsLimit? = none,
}

pub fn Limits.allows_load(self, grams: Int) -> Bool { grams <= (@load else return true) }

pub data Setup {
  pallet: Extent = Extent { width: 1200, depth: 1000 },
  pallet_height: Height = 150,
  pallet_grams: Grams = 25_000,
  carton: Extent = Extent { width: 400, depth: 300 },
  carton_height: Height = 250,
  carton_grams: Grams = 8500,
  // A carton with less than this share of its base supported is marked !.
  min_support: Percent = 75,
  limits: Limits = Limits {},
}

// Whether the layer is on this pallet, and made of this carton.
pub fn Setup.suits(self, layer: Layer) -> Bool {
  layer.pallet == @pallet
    and layer.cartons.all(each => each.size == @carton or each.size == @carton.turned())
}

pub type Plan { pub readonly setup: Setup, pub readonly layers: List<Layer> }
  claim @layers.size >= 1
  claim every layer in @layers { @setup.suits(layer) }

// A plan with one empty layer.
pub fn Plan.new(setup: Setup) -> Plan { Plan { setup, layers: [Layer.empty(setup.pallet)] } }

pub fn Plan.of(setup: Setup, take layers: List<Layer>) -> Plan {
  require layers.size >= 1, layers.all(layer => setup.suits(layer))

  Plan { setup, layers }
}

pub fn Plan.set_layer(edit self, index: Size, layer: Layer) {
  require index < @layers.size, @setup.suits(layer)

  @layers[index] = layer
}

// Adds a layer that carries on the alternation, by copying the one two below it. The second layer
// starts as a copy of the first.
pub fn Plan.add_layer(edit self) { @layers.push(@layers[max(@layers.size - 2, 0)]) }

// Removing the only layer leaves an empty one.
pub fn Plan.remove_layer(edit self, index: Size) {
  require index < @layers.size

  if @layers.size == 1 {
    @layers[0] = Layer.empty(@setup.pallet)
  } else {
    _ = @layers.remove(index)
  }
}

// Copies a layer to every second layer above and below it.
pub fn Plan.copy_to_alternate_layers(edit self, index: Size) {
  require index < @layers.size

  for other in 0..@layers.size {
    if other % 2 == index % 2 { @layers[other] = @layers[index] }
  }
}

// The same arrangement with other measurements. Each carton keeps its back left corner, and whether
// it's turned. Returns none if the cartons would then overlap or leave the pallet.
pub fn Plan.with_setup(self, setup: Setup) -> Plan? {
  var layers = List<Layer>()
  for layer in @layers {
    cartons = layer.cartons.map(carton => {
      size = if carton.size == @setup.carton { setup.carton } else { setup.carton.turned() }
      Rect { ..carton, size }
    })

    layers.push(try Layer.of(setup.pallet, cartons))
  }

  Plan.of(setup, layers)
}

// The layers up to the highest one that has a carton.
pub fn Plan.loaded_layers(self) -> [Layer] {
  claim result.is_prefix_of(@layers) and result.size == loaded_count(@layers)

  // No carton is left out, and the top layer isn't empty.
  claim every level in result.size..@layers.size { @layers[level].cartons.is_empty() }
  claim if result.last() is some(top) { not top.cartons.is_empty() }

  top = @layers.find_last_where(layer => not layer.cartons.is_empty()) else return []
  @layers[..top + 1]
}

// How many layers are left once the empty ones are taken off the top.
pub spec fn loaded_count(layers: [Layer]) -> Int {
  claim 0 <= result <= layers.size
  claim every level in result..layers.size { layers[level].cartons.is_empty() }
  claim result == 0 or not layers[result - 1].cartons.is_empty()

  top = layers.last() else return 0
  if top.cartons.is_empty() { loaded_count(layers[..layers.size - 1]) } else { layers.size }
}

// The cartons of the layer directly below this one. The bottom layer has none.
pub fn Plan.cartons_below(self, level: Size) -> [Rect] {
  require level < @layers.size

  if level == 0 { [] } else { @layers[level - 1].cartons }
}

// The lowest layer with cartons in the same places as this one. Returns none unless it's a repeat.
pub fn Plan.original_of(self, level: Size) -> Size? {
  require level < @layers.size

  // A packer who builds the original puts each carton of this layer in its place, and no other.
  claim if result is some(lower) {
    lower < level
      and @layers[lower].cartons.size == @layers[level].cartons.size
      and (every carton in @layers[level].cartons { @layers[lower].cartons.has(carton) })
      and every carton in @layers[lower].cartons { @layers[level].cartons.has(carton) }
  }

  // The original isn't itself a repeat, so it has a picture.
  claim if result is some(lower) {
    every layer in @layers[..lower] { not layer.has_pattern_of(@layers[lower]) }
  }

  // An exact copy of a lower layer is always a repeat.
  claim if @layers[..level].has(@layers[level]) { result is not none }

  @layers[..level].find_where(lower => lower.has_pattern_of(@layers[level]))
}

pub fn Plan.carton_count(self) -> Int {
  // It's the number in the layers that are printed, and there are no others.
  claim result == @layers[..loaded_count(@layers)].sum(layer => layer.cartons.size)
  claim result == @layers.sum(layer => layer.cartons.size)

  @layers.sum(layer => layer.cartons.size)
}

// From the floor, so it includes the pallet.
pub fn Plan.total_height(self) -> Int {
  claim result == @setup.pallet_height + loaded_count(@layers) * @setup.carton_height

  // No carton stands higher than this, so the load passes under whatever this height does.
  claim every level, layer in @layers {
    layer.cartons.is_empty() or @setup.pallet_height + (level + 1) * @setup.carton_height <= result
  }

  @setup.pallet_height + @loaded_layers().size * @setup.carton_height
}

// The weight of all the cartons, without the pallet.
pub fn Plan.cargo_grams(self) -> Int {
  claim result == @layers.sum(layer => layer.cartons.size * @setup.carton_grams)

  @carton_count() * @setup.carton_grams
}

pub fn Plan.total_grams(self) -> Int {
  claim result
    == @setup.pallet_grams + @layers.sum(layer => layer.cartons.size * @setup.carton_grams)

  @setup.pallet_grams + @cargo_grams()
}

// How far the stack is beyond the height limit. It's 0 within the limit, or if there's none.
pub fn Plan.excess_height(self) -> Int {
  claim result == excess(@total_height(), @setup.limits.height)

  max(@total_height() - (@setup.limits.height else return 0), 0)
}

pub fn Plan.excess_grams(self) -> Int {
  claim result == excess(@total_grams(), @setup.limits.weight)

  max(@total_grams() - (@setup.limits.weight else return 0), 0)
}

// Exactly at a limit is within it.
pub spec fn excess(amount: Int, limit: Int?) -> Int {
  if limit is some(most) and amount > most { amount - most } else { 0 }
}
