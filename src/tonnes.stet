// Weighs volumes of rock, which are in cubic millimeters, in whole tonnes.

pub type TonnesPerCubicMeter = Decimal(3)
pub type Density = TonnesPerCubicMeter where 0 < it <= 25
pub data Densities { ore: Density, waste: Density }

const micrograms_per_tonne = 1_000_000_000_000

// This is exact, since a density's units are kilograms per cubic meter, or micrograms per cubic
// millimeter.
fn micrograms(volume: Int, density: Density) -> i128 { i128(volume) * density.units }

// A tonne, in the units of a volume times a density. A cubic meter is a billion cubic millimeters,
// and a density's units are thousandths.
spec fn one_tonne() -> Int { 1_000_000_000 * 1000 }

// How far a figure in tonnes is above its volume times its density.
spec fn excess(figure: Int, volume: Int, density: Density) -> Int {
  figure * one_tonne() - volume * density.units
}

// A half goes up.
spec fn nearest(volume: Int, density: Density) -> Int {
  claim -one_tonne() < 2 * excess(result, volume, density) <= one_tonne()

  (2 * volume * density.units + one_tonne()).floor_div(2 * one_tonne())
}

pub fn weigh(volume: Int, density: Density) -> Int {
  require volume >= 0
  claim result == nearest(volume, density)

  Int((micrograms(volume, density) + micrograms_per_tonne / 2) / micrograms_per_tonne)
}

// Rounds a table's rows so that they add up to the tonnes of their total volume, which each row's
// nearest tonne may not. The largest fractions go up, and of equal ones, the first.
pub fn weigh_rows(volumes: [Int], density: Density) -> List<Int> {
  require every volume in volumes { volume >= 0 }
  claim result.size == volumes.size and result.sum() == nearest(volumes.sum(), density)

  // No row is as much as a tonne out, so one with no rock has no tonnes.
  claim every at, volume in volumes {
    -one_tonne() < excess(result[at], volume, density) < one_tonne()
  }

  // Each row has its nearest tonne, unless those wouldn't add up.
  claim if volumes.sum(volume => nearest(volume, density)) == nearest(volumes.sum(), density) {
    every at, volume in volumes { result[at] == nearest(volume, density) }
  }

  wholes = volumes.map(volume => Int(micrograms(volume, density) / micrograms_per_tonne))
  fractions = volumes.map(volume => Int(micrograms(volume, density) % micrograms_per_tonne))
  rows = round_up_largest(wholes, fractions, weigh(volumes.sum(), density) - wholes.sum())
  proof stays_within_a_tonne(rows, wholes, fractions, volumes, density)
  proof keeps_the_nearest(rows, wholes, fractions, volumes, density)
  rows
}

// Whether each row is rounded up or down, and none goes up ahead of a larger fraction.
spec fn is_fair(rows: [Int], wholes: [Int], fractions: [Int]) -> Bool {
  rows.size == wholes.size
    and fractions.size == wholes.size
    and (every at in 0..rows.size { wholes[at] <= rows[at] <= wholes[at] + 1 })
    and every up in 0..rows.size, down in 0..rows.size {
      if rows[up] > wholes[up] and rows[down] == wholes[down] { fractions[up] >= fractions[down] }
    }
}

fn round_up_largest(wholes: [Int], fractions: [Int], count: Int) -> List<Int> {
  proved require fractions.size == wholes.size, 0 <= count <= wholes.size
  claim is_fair(result, wholes, fractions) and result.sum() == wholes.sum() + count

  order = List.filled_by(wholes.size, at => at).sorted_by(at => -fractions[at])
  var rows = copy wholes
  for done in 0..count {
    invariant every rank, at in order {
      rows[at] == wholes[at] + if rank < done { 1 } else { 0 }
    }

    rows[order[done]] += 1
  }

  rows
}

// Whether each volume weighs its whole tonnes and its fraction of one.
spec fn is_split(wholes: [Int], fractions: [Int], volumes: [Int], density: Density) -> Bool {
  wholes.size == volumes.size and fractions.size == volumes.size and every at, volume in volumes {
    0 <= fractions[at] < one_tonne() and excess(wholes[at], volume, density) == -fractions[at]
  }
}

// If a row with no fraction went up, no row would be under its weight, and the total would be a
// whole tonne over.
proof fn stays_within_a_tonne(
  rows: [Int],
  wholes: [Int],
  fractions: [Int],
  volumes: [Int],
  density: Density,
) {
  require is_split(wholes, fractions, volumes, density), is_fair(rows, wholes, fractions)
  require rows.sum() == nearest(volumes.sum(), density)
  claim every at, volume in volumes {
    -one_tonne() < excess(rows[at], volume, density) < one_tonne()
  }

  if any at in 0..rows.size { rows[at] > wholes[at] and fractions[at] == 0 } {
    excesses_add_up(rows, volumes, density)
  }
}

proof fn excesses_add_up(rows: [Int], volumes: [Int], density: Density) {
  require rows.size == volumes.size
  require every at, volume in volumes { excess(rows[at], volume, density) >= 0 }
  claim excess(rows.sum(), volumes.sum(), density) >= 0
  claim every at, volume in volumes {
    excess(rows[at], volume, density) <= excess(rows.sum(), volumes.sum(), density)
  }

  if rows.size > 0 {
    excesses_add_up(rows[..rows.size - 1], volumes[..rows.size - 1], density)
  }
}

// The rows that miss their nearest tonne all miss it on the same side, so they can't cancel.
proof fn keeps_the_nearest(
  rows: [Int],
  wholes: [Int],
  fractions: [Int],
  volumes: [Int],
  density: Density,
) {
  require is_split(wholes, fractions, volumes, density), is_fair(rows, wholes, fractions)
  claim if volumes.sum(volume => nearest(volume, density)) == rows.sum() {
    every at, volume in volumes { rows[at] == nearest(volume, density) }
  }

  rounded = volumes.map(volume => nearest(volume, density))
  prove every at in 0..rows.size {
    rounded[at] == wholes[at] + if 2 * fractions[at] >= one_tonne() { 1 } else { 0 }
  }
}
