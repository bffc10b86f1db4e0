// How a wish's stakes and buoy stand, and what keeps the wish from being granted.
import ./grid { Cell, cell_count, waterline }
import ./lodge { Outcome }
import ./silt { Grains }
import ./wishes { Wish }

// The first three are for a stake, and the others for a buoy.
pub type Standing = on_island | off_island | under_water(grains: Int) | afloat | aground

pub data Marker { cell: Cell, standing: Standing }

pub fn Marker.is_met(self) -> Bool { @standing is :on_island | :afloat }
pub fn Marker.is_buoy(self) -> Bool { @standing is :afloat | :aground }

fn stake_at(cell: Cell, ground: Grains, island: [Cell]) -> Marker {
  if island.has(cell) { return Marker { cell, standing: :on_island } }
  depth = waterline - ground
  Marker { cell, standing: if depth > 0 { :under_water(depth) } else { :off_island } }
}

fn buoy_at(cell: Cell, ground: Grains) -> Marker {
  Marker { cell, standing: if ground < waterline { :afloat } else { :aground } }
}

// This writes 120 for the waterline on purpose, so that a slip in that constant fails the proof.
spec fn is_true_of(marker: Marker, bed: [Grains], island: [Cell]) -> Bool {
  require bed.size == cell_count

  ground = bed[marker.cell]
  match marker.standing {
    :on_island => island.has(marker.cell)
    :off_island => not island.has(marker.cell) and ground >= 120
    :under_water(grains) => not island.has(marker.cell) and grains > 0 and ground + grains == 120
    :afloat => ground < 120
    :aground => ground >= 120
  }
}

// Each stake is listed in order and then any buoy, and all that's said of them is true.
pub spec fn lists_the_standing(
  markers: [Marker],
  wish: Wish,
  bed: [Grains],
  island: [Cell],
) -> Bool {
  bed.size == cell_count
    and markers.size == wish.stakes.size + (if wish.buoy is none { 0 } else { 1 })
    and every at, marker in markers {
      is_true_of(marker, bed, island)
        and if at < wish.stakes.size {
          marker.cell == wish.stakes[at] and marker.standing is not :afloat | :aground
        } else {
          marker.cell == wish.buoy and marker.standing is :afloat | :aground
        }
    }
}

// They're judged at the morning's level, however high the water is.
pub fn markers_of(wish: Wish, bed: [Grains], island: [Cell]) -> List<Marker> {
  require bed.size == cell_count
  claim lists_the_standing(result, wish, bed, island)

  var markers = wish.stakes.map(stake => stake_at(stake, bed[stake], island))
  if wish.buoy is some(buoy) { markers.push(buoy_at(buoy, bed[buoy])) }
  markers
}

// Every reason why a wish isn't granted. `missing` is the lodge's shortfall, if it has one.
pub data Reasons { missing: Int?, unmet: List<Marker> }

pub type WishOutcome = granted | denied(Reasons)

pub fn wish_outcome_for(lodge: Outcome, markers: [Marker]) -> WishOutcome {
  missing: Int? = if lodge is :short(by) { by } else { none }
  unmet = markers.filter(marker => not marker.is_met())
  if missing is none and unmet.is_empty() { :granted } else { :denied(Reasons { missing, unmet }) }
}
