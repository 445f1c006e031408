// A round in which a heater of 1 kW seemed to lag by this much.
fn lagging(degrees: F64) -> Power {
  angle = degrees.to_radians()
  Power { real: milliwatts(angle.cos()), reactive: milliwatts(angle.sin()) }
}

fn milliwatts(kilowatts: F64) -> Milliwatts {
  (kilowatts * 1e6).round().to_int() else panic("it's finite")
}

fn rounds_at(degrees: [F64]) -> Rounds { degrees.map(each => lagging(each)) }

test "the limit for a refusal is 16.5 degrees, either way" {
  way = each(1.0, -1.0)
  expect not shifts_over([rounds_at([way * 16.499])], :refusal)
  expect shifts_over([rounds_at([way * each(16.501, 90.0, 170.0)])], :refusal)
}

test "the limit for a warning is 3.5 degrees, either way" {
  way = each(1.0, -1.0)
  expect not grade_of([rounds_at([way * each(0.0, 3.499)])], 1000).has_shift_warning
  expect grade_of([rounds_at([way * each(3.501, 16.499)])], 1000).has_shift_warning
}

test "a few spoiled rounds neither make a shift nor hide one" {
  expect not shifts_over([rounds_at([60.0, 2.0, 135.0, 1.0, 3.0])], :refusal)
  expect shifts_over([rounds_at([20.0, -60.0, 21.0, -135.0, 22.0])], :refusal)
}

test "a main clamp's shift is the median over its circuits" {
  (straight, far_out) = (rounds_at([0.0]), rounds_at([30.0]))
  expect not shifts_over([far_out, straight, straight], :refusal)
  expect shifts_over([straight, far_out, far_out], :refusal)
  expect not shifts_over([straight, far_out], :refusal)
  expect shifts_over([rounds_at([5.0]), far_out], :refusal)
}

test "only the trials that fit clearly count, each on its phase and turned the right way" {
  backward = Trial { real: [[500, -990, 490]], reactive: [[860, -70, -790]] }
  weak = Trial { real: [[250, -500, 250]], reactive: [[0, 0, 0]] }
  expect clear_trials([weak, backward], 1) == [[Power { real: 990, reactive: 70 }]]
}

fn rounds_of(real: [Milliwatts]) -> Rounds { real.map(each => Power { real: each, reactive: 0 }) }

test "a reading is the median over the rounds and then the circuits, to the nearest percent" {
  expect [944, 945, 1054, 1055].map(real => reading_of([rounds_of([real])], 1))
    == [94, 95, 105, 106]
  expect reading_of([rounds_of([3000, 800, -500, 810, 790])], 1) == 80
  expect reading_of([rounds_of([1200]), rounds_of([800]), rounds_of([900])], 1) == 90
  expect reading_of([rounds_of([1200]), rounds_of([900])], 1) == 105
}

test "a reading under 95 or over 105 is warned of" {
  expect [760, 944, 945, 1054, 1055].map(
    real => grade_of([rounds_of([real])], 1).has_reading_warning
  ) == [true, true, false, false, true]
}
