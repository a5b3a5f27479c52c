// The bed of coals under the stack. It takes up no room, so wood can lie right on top of it.
import ./air { Air }
import ./ring { Column, Side }

// A heap this large is as hot as coals get.
const full_heap = 30

// A banked heap has no air over it. It dries wood, but is too cool to light a log, and it lasts.
const open_heat = 380
const banked_heat = 170
const open_ticks_per_unit = 12
const banked_ticks_per_unit = 60

// Large heaps burn faster, so that only banking makes one last for hours.
const units_per_extra_bite = 50

// `heaps` has the units of fuel in each column.
pub type Coals { pub readonly heaps: [Size; ring.columns] = [0; ring.columns] }

pub fn Coals.new() -> Coals { Coals {} }

pub fn Coals.fuel(self) -> Int { @heaps.sum() }

pub fn Coals.add(edit self, column: Column, fuel: Size) {
  claim @heaps.sum() == (old @heaps).sum() + fuel

  @heaps[column] += fuel
}

// Moves a heap onto the next column. Returns false if there's no heap, or it lies at the stones.
pub fn Coals.rake(edit self, column: Column, side: Side) -> Bool {
  claim @heaps.sum() == (old @heaps).sum()

  target = Column.of(column + side.step) else return false
  heap = replace(edit @heaps[column], 0)
  @heaps[target] += heap
  heap > 0
}

pub fn is_banked(air: Air, column: Column) -> Bool { not air.is_open(column, 0) }

// The heat that this column's heap gives off.
pub fn Coals.glow(self, air: Air, column: Column, is_raining: Bool) -> Size {
  heat = if is_banked(air, column) { banked_heat } else { open_heat }
  glow = heat * min(@heaps[column], full_heap) / full_heap
  if is_raining and air.is_open(column, 0) and air.is_under_sky(column, 0) {
    glow / 2
  } else {
    glow
  }
}

pub fn Coals.burn(edit self, air: Air, tick: Size) {
  claim @heaps.sum() <= (old @heaps).sum()
  claim every column, heap in old @heaps {
    heap - 1 - heap / units_per_extra_bite <= @heaps[column] <= heap
  }

  for column in 0..ring.columns {
    period = if is_banked(air, column) { banked_ticks_per_unit } else { open_ticks_per_unit }
    if tick % period == 0 { @heaps[column] = bitten(@heaps[column]) }
  }
}

// What's left of a heap each time that it burns.
fn bitten(heap: Size) -> Size { max(heap - 1 - heap / units_per_extra_bite, 0) }

// Whether a heap that stays banked after the tick `from` still glows at the tick `to`.
pub fn lasts_if_banked(heap: Size, from: Size, to: Size) -> Bool {
  var left = heap
  for _ in from / banked_ticks_per_unit..to / banked_ticks_per_unit { left = bitten(left) }
  left > 0
}
