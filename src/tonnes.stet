// Weighs volumes of rock, which are in cubic millimeters, in whole tonnes.

pub type TonnesPerCubicMeter = Decimal(3)
pub type Density = TonnesPerCubicMeter where 0 < it <= 25
pub data Densities { ore: Density, waste: Density }

const micrograms_per_tonne = 1_000_000_000_000

// This is exact, since a density's units are kilograms per cubic meter, or micrograms per cubic
// millimeter.
fn micrograms(volume: Int, density: Density) -> i128 { i128(volume) * density.units }

// Rounds to the nearest tonne, and a half goes up.
pub fn weigh(volume: Int, density: Density) -> Int {
  require volume >= 0

  Int((micrograms(volume, density) + micrograms_per_tonne / 2) / micrograms_per_tonne)
}

// Rounds a table's rows so that they add up to the tonnes of their total volume, which each row's
// nearest tonne may not. The largest fractions go up, and of equal ones, the first.
pub fn weigh_rows(volumes: [Int], density: Density) -> List<Int> {
  require every volume in volumes { volume >= 0 }

  var rows = volumes.map(volume => Int(micrograms(volume, density) / micrograms_per_tonne))
  fractions = volumes.map(volume => micrograms(volume, density) % micrograms_per_tonne)
  shortfall = weigh(volumes.sum(), density) - rows.sum()
  order = List.filled_by(volumes.size, at => at).sorted_by(at => -fractions[at])
  for at in order[..shortfall] { rows[at] += 1 }

  rows
}
