// Estimates each loop's drift in one scan, by borrowing from the loops that could measure theirs.
import ./graph { Graph }
import ./limits { Ppb }

// What one loop measured. Under a vehicle, a slow change may be the vehicle's doing, so an empty
// loop's word is worth more.
pub type Sample = unknown | empty(Ppb) | covered(Ppb)

// The mean drift of all the loops that measured one.
pub fn across_lot(samples: [Sample]) -> Ppb? {
  var total = 0, count = 0
  for sample in samples {
    if sample is :empty(drift) | :covered(drift) {
      total += drift
      count += 1
    }
  }

  mean(total, count)
}

// The best estimate there is of a loop's drift. Only neighbors are known to share their weather, so
// `lot_drift` is the last resort.
pub fn drift_at(space: Size, samples: [Sample], graph: Graph, lot_drift: Ppb?) -> Ppb? {
  match samples[space] {
    :empty(own) => own
    :covered(own) => of_empty(graph.neighbors(space), samples) else own
    :unknown => {
      neighbors = graph.neighbors(space)
      of_empty(neighbors, samples) else of_covered(neighbors, samples) else lot_drift
    }
  }
}

fn of_empty(spaces: [Size], samples: [Sample]) -> Ppb? {
  var total = 0, count = 0
  for space in spaces {
    if samples[space] is :empty(drift) {
      total += drift
      count += 1
    }
  }

  mean(total, count)
}

fn of_covered(spaces: [Size], samples: [Sample]) -> Ppb? {
  var total = 0, count = 0
  for space in spaces {
    if samples[space] is :covered(drift) {
      total += drift
      count += 1
    }
  }

  mean(total, count)
}

fn mean(total: Ppb, count: Int) -> Ppb? {
  if count == 0 { none } else { total / count }
}
