const cubic_meter = 1_000_000_000

expect weigh(cubic_meter, 2.499) == 2
expect weigh(cubic_meter, 2.5) == 3
expect weigh(cubic_meter - 1, 2.5) == 2
expect weigh(0, 25) == 0
expect weigh(2_000_000.pow(3), 25) == 200_000_000_000  // This is the largest grid.
expect weigh(2_000_000.pow(3), 0.001) == 8_000_000

// At a density of 1, a liter is a kilogram.
fn rows_of(kilograms: [Int]) -> List<Int> { weigh_rows(kilograms.map(it => it * 1_000_000), 1) }

test "rows have their nearest tonnes where those add up" {
  expect rows_of([]) == []
  expect rows_of([2500]) == [3]
  expect rows_of([1499, 0, 2500, 7000]) == [1, 0, 3, 7]
}

test "otherwise the rows that are nearest to a half give way" {
  expect rows_of([1300, 2400, 3200]) == [1, 3, 3]
  expect rows_of([1700, 2600, 3800]) == [2, 2, 4]
}

test "of equal fractions the first goes up, and a whole number of tonnes never moves" {
  expect rows_of([2500, 2500]) == [3, 2]
  expect rows_of([0, 5000, 400, 400, 400, 400, 0]) == [0, 5, 1, 1, 0, 0, 0]
}

// Starts from each row's nearest tonne, and moves one row at a time until they add up.
fn slow_rows(volumes: [Int], density: Density) -> List<Int> {
  scale = 1000 * cubic_meter
  var rows = volumes.map(it => it.mul_div(density.units, scale, :half_up) else panic("it fits"))
  total = volumes.sum().mul_div(density.units, scale, :half_up) else panic("it fits")
  while rows.sum() != total {
    excesses = List.filled_by(rows.size, at => {
      (i128(rows[at]) * scale - i128(volumes[at]) * density.units, at)
    })

    if rows.sum() > total {
      rows[(excesses.max() else panic("there's a row")).1] -= 1
    } else {
      rows[(excesses.min() else panic("there's a row")).1] += 1
    }
  }

  rows
}

test "rows match a slow model, from a cubic millimeter to a large stope" (
  counts: List<u8>,
  density: Density,
) {
  for unit in [1, 1_000_000, 125_000_000, 333.pow(3), cubic_meter, 9999.pow(3)] {
    volumes = counts.map(count => unit * count)
    for each_density in [density, 2.5] {
      expect weigh_rows(volumes, each_density) == slow_rows(volumes, each_density)
    }
  }
}
