// Generated traffic, weather and faults. The model is what's really on the pavement.
import loopdetector/pavement { Damage }
import loopdetector/status { Change, Status }
import ./helpers/draws { Warming }
import ./helpers/rig { Rig, trailer_ppm, truck_ppm }

type Space = Int where 0 <= it < 6
type Seconds = Int where 1 <= it <= 90

table Load | ppm: F64    | status: Status {
  nothing  | 0.0         | :free
  car      | 1_500.0     | :occupied
  truck    | truck_ppm   | :occupied
  trailer  | trailer_ppm | :dropped_trailer
}

type Step =
  | traffic(Space, Bool, Seconds)
  | weather(Warming, Space)
  | outage(Space, Damage, Seconds)
  | wait(Seconds)

type Steps = List<Step> where it.size <= 60

// The two things that can happen next in a space, and how each should be reported.
table next(load: Load, choice: Bool) -> (Load, Change) {
  :nothing       | true  => (:truck, :arrived)
  :nothing       | false => (:car, :arrived)
  :truck         | true  => (:trailer, :trailer_dropped)
  :trailer       | _     => (:truck, :trailer_collected)
  :truck or :car | _     => (:nothing, :departed)
}

test "the driver reports what really happened" (steps: Steps, seed: u64, is_hurried: Bool) {
  set_time_limit(120s)
  var rig = Rig.new(2, 3, seed)
  if is_hurried { rig.scans_per_second = 10 }
  var loads = List.filled(6, Load.nothing)
  for step in steps {
    match step {
      :traffic(space, choice, seconds) => {
        (load, change) = next(loads[space], choice)
        loads[space] = load
        rig.drive(space, load.ppm, seconds * 1s)
        if load is :trailer { rig.run(30s) }
        expect rig.changes() == [(space, change)]
      }
      :weather(warming, shaded) => {
        rig.warming.fill(F64(warming))
        rig.warming[shaded] *= 0.87
      }
      :outage(space, damage, seconds) => {
        rig.pavement.spaces[space].damage = damage
        rig.run(seconds * 1s)
        rig.pavement.spaces[space].damage = none
        rig.run(40s)
        expect rig.changes().all(((changed, _)) => changed == space)
      }
      :wait(seconds) => rig.run(seconds * 1s)
    }

    expect rig.changes() == []
    expect rig.statuses() == loads.map(load => load.status)
  }
}
