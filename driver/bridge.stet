// The rule for a long break. Most vehicles stay put through one, so what most loops did is weather.
//
// This module sees only how far each loop has changed.
import ./limits { Limits, Ppb }

const fewest_agreeing = 5

// What a scan makes of a long break. One that has a gap inside it leaves the break `unfinished`,
// since each loop may have been read on either side. Otherwise the break ends, with the lot's
// weather or with every calibration lost.
pub type Crossing = unfinished | bridged(Ppb) | lost

// What one loop's change over a bridged break shows.
pub type Verdict = agrees | moved | unclear

// The lot's weather, if the changes bridge the break. `allowed` is the most that weather can have
// done.
pub fn lot_weather(changes: [Ppb], allowed: Ppb, limits: Limits) -> Ppb? {
  if changes.size < fewest_agreeing { return none }

  median = changes.sorted()[(changes.size - 1) / 2]
  agreeing = changes.count(change => verdict(change, median, allowed, limits) is :agrees)
  is_agreed = agreeing >= fewest_agreeing and 3 * agreeing >= 2 * changes.size
  if is_agreed and median.abs() <= allowed { median } else { none }
}

// The lot's weather may be wrong, so only a loop's own change can show that its vehicle has moved.
pub fn verdict(change: Ppb, weather: Ppb, allowed: Ppb, limits: Limits) -> Verdict {
  if (change - weather).abs() <= limits.sway { return :agrees }
  if change.abs() > allowed + limits.sway { :moved } else { :unclear }
}
