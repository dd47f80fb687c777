// The drift that a trimmed crystal shows at a temperature.
import ./fields { Celsius }
import ./trim_table { Ppb, Row, Table }

// Whether `ppb` is the point at this temperature on the straight line between two rows, rounded
// away from zero. The exact point is `weighted / span`.
spec fn is_interpolated(ppb: Int, colder: Row, warmer: Row, temperature: Celsius) -> Bool {
  span = warmer.temperature.units - colder.temperature.units
  weighted = colder.error * span
    + (warmer.error - colder.error) * (temperature.units - colder.temperature.units)
  if weighted >= 0 {
    (ppb - 1) * span < weighted <= ppb * span
  } else {
    ppb * span <= weighted < (ppb + 1) * span
  }
}

fn interpolate(colder: Row, warmer: Row, temperature: Celsius) -> Ppb {
  proved require colder.temperature < temperature < warmer.temperature
  claim is_interpolated(result, colder, warmer, temperature)

  // Rounding never invents an error beyond those that were measured.
  claim min(colder.error, warmer.error) <= result <= max(colder.error, warmer.error)
  claim never panics

  from_colder = i128(temperature.units) - i128(colder.temperature.units)
  to_warmer = i128(warmer.temperature.units) - i128(temperature.units)
  span = from_colder + to_warmer
  weighted = i128(colder.error) * to_warmer + i128(warmer.error) * from_colder
  prove -Int.max_value() * span <= weighted <= Int.max_value() * span
  away_from_zero = if weighted < 0 { weighted - (span - 1) } else { weighted + (span - 1) }
  Int(away_from_zero / span)
}

// The rows that a drift came from.
pub type Source = at_row(Row) | between(colder: Row, warmer: Row)

pub data Drift { ppb: Ppb, source: Source }

pub spec fn covers(rows: [Row], temperature: Celsius) -> Bool {
  rows.size > 0 and rows[0].temperature <= temperature <= rows[rows.size - 1].temperature
}

// Whether a drift names the row at this temperature, or the neighbors on either side of it, and is
// what those rows alone give.
pub spec fn comes_from_its_source(drift: Drift, rows: [Row], temperature: Celsius) -> Bool {
  match drift.source {
    :at_row(row) => rows.has(row) and row.temperature == temperature and drift.ppb == row.error
    :between(colder, warmer) => (any i in 1..rows.size {
      rows[i - 1] == colder and rows[i] == warmer
    })
      and colder.temperature < temperature < warmer.temperature
      and is_interpolated(drift.ppb, colder, warmer, temperature)
  }
}

// Returns none beyond the table's ends, where nothing was measured.
pub fn at(trims: Table, temperature: Celsius) -> Drift? {
  claim (result is not none) == covers(trims.rows, temperature)
  claim every row in trims.rows {
    if row.temperature == temperature { result is some(drift) and drift.ppb == row.error }
  }

  claim every i in 1..trims.rows.size {
    if trims.rows[i - 1].temperature < temperature < trims.rows[i].temperature {
      result is some(drift)
        and is_interpolated(drift.ppb, trims.rows[i - 1], trims.rows[i], temperature)
    }
  }

  claim if result is some(drift) { comes_from_its_source(drift, trims.rows, temperature) }

  index = trims.rows.partition_point(row => row.temperature < temperature)
  warmer = try trims.rows.get(index)
  if warmer.temperature == temperature {
    return Drift { ppb: warmer.error, source: :at_row(warmer) }
  }

  colder = try trims.rows.get(index - 1)
  Drift { ppb: interpolate(colder, warmer, temperature), source: :between(colder, warmer) }
}
