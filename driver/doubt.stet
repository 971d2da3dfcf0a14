// Keeps account of the weather that nothing measured, and says when it could change an answer.
//
// A loop can't measure its own weather while it's moving or unread, so its baseline goes wrong. If
// the loop stops with the same load, the error is plain and is put right. If a vehicle has moved,
// the error is weighed into its load, where it could later tip a fall either way.
import ./limits { Limits, Margin, Ppb, departure_at, stillness_at }

pub data Doubt {
  // How wrong the baseline may have gone, even if it has been lent drift. This and the next two
  // last until the loop stops, and is weighed.
  of_baseline: Ppb = 0,
  // How far that may pass its limit, to let the loop settle after a short break.
  grace: Margin = 0,
  // All the weather that there can have been while a vehicle moved and no loop lent drift.
  of_move: Ppb = 0,

  // This lasts until the move is over. It's how far too high its gaps may have left the baseline.
  cooling: Ppb = 0,

  // This lasts for a truck's whole stay. It's `of_move`, added up over the moves that were weighed.
  of_load: Ppb = 0,
}

// Adds a scan in which the loop's own reading says nothing of the weather.
pub fn Doubt.coast(edit self, is_lent: Bool, limits: Limits) {
  weather = if is_lent { limits.local_drift } else { limits.drift }

  // A gap inside a scan unsettles the loop in the next scan too. That extra second of settling is
  // let off, or it could lose a calibration that the same gap between scans wouldn't.
  let_off = if limits.has_gap_inside() { limits.drift_a_second } else { 0 }
  @of_baseline += max(weather - let_off, 0)

  // A break that's too short to be bridged mustn't use up the time that traffic, a missed scan or a
  // vehicle's move needs after it.
  if limits.has_gap_before() and @of_baseline <= limits.max_doubt {
    @grace = min(limits.drift, limits.grace)
  }
}

// Adds a scan in which a vehicle may have been crawling, and no loop lent drift.
pub fn Doubt.crawl(edit self, limits: Limits) { @of_move += limits.drift }

// Adds the overrun of a scan whose reading has to be weighed as it is.
pub fn Doubt.read_late(edit self, slack: Ppb) { @of_baseline += slack }

// Notes that the loop has stopped after a gap, and how far the baseline is being raised to fit it.
pub fn Doubt.add_gap(edit self, correction: Ppb, limits: Limits) {
  @cooling += @of_baseline + limits.slack + correction
}

// Notes whether the loop has stopped with a new signal, which then has the move's weather in it.
pub fn Doubt.weigh(edit self, has_changed: Bool) {
  if has_changed { @of_load += @of_move }
  @of_move = 0
}

// Ends a weighing, after which the baseline is taken to be right.
pub fn Doubt.settle(edit self) {
  @of_baseline = 0
  @grace = 0
}

// Forgets the gaps of an earlier move.
pub fn Doubt.forget_gaps(edit self) { @cooling = 0 }

// Forgets the weather in the load, once there's no truck that could leave a trailer behind.
pub fn Doubt.forget_load(edit self) { @of_load = 0 }

// Whether the weather may now be hiding a vehicle, or imitating one.
pub fn Doubt.is_too_great(self, limits: Limits) -> Bool {
  @of_baseline + limits.doubt_to_come() > limits.max_doubt + @grace
}

// How much of its grace the loop has used. No decision may depend on that much of a signal.
pub fn Doubt.grace_used(self, limits: Limits) -> Ppb {
  min(@of_baseline - limits.max_doubt, @grace)
}

// Whether a fall to this signal could have left a vehicle or an empty space, depending on the
// weather during the stay's crawls.
pub fn Doubt.blurs(self, signal: Ppb, presence: Margin) -> Bool {
  // A crawl only shows once it has left the band, which is up to an eighth of a truck's signal.
  weather = (@of_load + @of_move) * 9 / 8

  // What seems to be a vehicle may be that weather alone, on an empty loop that noise has raised.
  if signal >= departure_at(presence) { return signal < weather + stillness_at(presence) }

  // A slower start hides more than that, so a signal below empty proves no more than none.
  max(signal, 0) + weather >= presence
}

// Until a vehicle's move is over, the band takes any fall for more of it. But the vehicle may have
// stood still through a gap, if the fall is no more than weather and `sway` could make. Then
// cooling mustn't be what takes its signal under `departure`, now or when more traffic goes.
// Returns how much of the fall is put down to cooling for that reason.
pub fn Doubt.take_cooling(
  edit self,
  fall: Ppb,
  signal: Ppb,
  departure: Margin,
  sway: Margin,
  limits: Limits,
) -> Ppb {
  if fall > @of_baseline + limits.slack + sway { @forget_gaps() }

  cooling = min(fall, @cooling)
  if not signal < departure <= signal + cooling { return 0 }
  @cooling -= cooling
  cooling
}
