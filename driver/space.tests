import ./weather

const each_second = Limits.new(Settings {}, 1s)
const empty: u32 = 320_000
const truck: u32 = 318_000

fn Space.hold(edit self, count: u32?, seconds: Int) {
  for _ in 0..seconds {
    @observe(count, each_second)
    @update(weather.across_lot([@sample(each_second)]), each_second)
  }
}

fn calibrated_at(count: u32) -> Space {
  var space = Space.new(empty)
  space.hold(count, 1)
  space.calibrate()
  space.hold(count, 3)
  space
}

fn status_after(count: u32?) -> Status {
  var space = calibrated_at(empty)
  space.hold(count, 1)
  space.status
}

test status_after {
  320_000       => :free
  318_000       => :occupied
  288_000       => :occupied
  none          => :faulty(:no_signal)
  0             => :faulty(:out_of_range)
  287_999       => :faulty(:out_of_range)
  320_200       => :faulty(:below_empty)
  352_000       => :faulty(:below_empty)
  352_001       => :faulty(:out_of_range)
  4_294_967_295 => :faulty(:out_of_range)
}

test "a space is faulty until it's calibrated, which takes a good reading" {
  var space = Space.new(empty)
  expect space.calibrate() fails :no_reading
  space.hold(empty, 100)
  expect space.status == :faulty(:uncalibrated)
  space.hold(each(none, 5), 1)
  expect space.calibrate() fails :no_reading
}

test "calibrating can't free a truck's space, unless the space is reset first" {
  var space = calibrated_at(empty)
  space.hold(truck, 10)
  expect space.calibrate() fails :already_calibrated
  space.reset()
  space.hold(truck, 1)
  expect space.status == :faulty(:uncalibrated)
  expect space.calibrate() succeeds
}

test "a space that was calibrated under a truck is faulty once the truck leaves" {
  var space = calibrated_at(truck)
  space.hold(empty, 1)
  expect space.status == :faulty(:below_empty)
  space.hold(empty, 100)
  expect space.status == :faulty(:uncalibrated)
}

test "a loop that comes and goes stays faulty until it has been steady" {
  var space = calibrated_at(empty)
  for _ in 0..7 {
    space.hold(none, 1)
    space.hold(empty, 9)
    expect space.status == :faulty(:no_signal)
  }

  space.hold(empty, 1)
  expect space.status == :free
}

// The loop falls by 500 ppm every 40 s, and then by `last` ticks, which are about 3 ppm each.
fn status_after_sinking(last: u32) -> Status {
  var space = calibrated_at(empty)
  for step in 1..=4 { space.hold(empty + u32(step) * 160, 40) }
  space.hold(empty + 640 + last, 1)
  space.status
}

// Weather may have done 644 ppm of it, so the limit is 2,444 ppm.
test status_after_sinking {
  143 => :free
  144 => :faulty(:sunk)
}

test "after a short fault, a space shows what's there now" {
  var space = calibrated_at(empty)
  space.hold(each(empty, truck), 10)
  space.hold(none, 30)
  now = each(empty, truck)
  space.hold(now, 10)
  expect space.status == if now == empty { :free } else { :occupied }
}

test "a loop measures its own drift only when it's long at rest, and says whether it's empty" {
  var space = calibrated_at(empty)
  space.hold(empty, 30)
  space.hold(empty - 1, 1)
  expect space.sample(each_second) == :empty(3_125)
  space.hold(truck, 1)
  expect space.sample(each_second) == :unknown
  space.hold(truck, 29)
  expect space.sample(each_second) == :unknown
  space.hold(truck, 1)
  expect space.sample(each_second) == :covered(0)
}

// With this settling time, a move only ends 200 s after the vehicle has stopped.
const patient = Limits.new(Settings { settle_time: 20s }, 1s)

fn Space.stand(edit self, count: u32, seconds: Int, lent: Ppb) {
  for _ in 0..seconds {
    @observe(count, patient)
    @update(lent, patient)
  }
}

// A truck's signal changes to `count`, and then the neighbors lend drift that its loop doesn't
// have.
fn status_in_other_weather(count: u32, lent: Ppb) -> Status {
  var space = calibrated_at(empty)
  space.stand(truck, 400, 0)
  space.stand(count, 21, 0)
  space.stand(count, 1_000, lent)
  space.status
}

test status_in_other_weather {
  319_040, 4_000  => :occupied         // the lightest truck
  319_250, -4_000 => :dropped_trailer  // nearly the heaviest trailer
  319_870, 8_000  => :dropped_trailer  // the weakest remainder
}

// A generated rush found that the loop believed its own drift between the steps of the crawl.
test "a car that crawls in is seen, even with the shortest settling time" {
  limits = Limits.new(Settings { settle_time: 2s }, 1s)
  var space = calibrated_at(empty)
  space.hold(empty, 60)
  for second in 1..=120 {
    space.observe(u32(empty - min(second * 3, 255)), limits)  // 800 ppm in 85 s
    space.update(weather.across_lot([space.sample(limits)]) else 0, limits)
  }

  expect space.status == :occupied
}
