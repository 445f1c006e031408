// For a heater of 1 W, so the numbers are thousandths of its power.
fn fit_of(response: Response) -> Fit { judge(response, 1) }

test "a clean response gives the phase and the direction" {
  expect fit_of([1000, -500, -500]) == :clear(Match { phase: :l1, is_backward: false })
  expect fit_of([500, 500, -1000]) == :clear(Match { phase: :l3, is_backward: true })
  expect fit_of([-1000, 0, 0]) == :clear(Match { phase: :l1, is_backward: true })
}

test "a current halfway between two phases is unclear, and so is a split-phase supply" {
  expect fit_of([0, 866, -866]) == :unclear(:l2, :l3)
  expect fit_of([1000, -1000, 0]) == :unclear(:l1, :l2)
}

test "each side of each limit" {
  expect fit_of([-750, 1000, -250]) is :clear(_)
  expect fit_of([-751, 1000, -249]) == :unclear(:l2, :l1)
  expect fit_of([each(0, 249), 0, 0]) == :quiet
  expect fit_of([each(250, 749, 1251), 0, 0]) is :wrong_size(_)
  expect fit_of([each(750, 1250), 0, 0]) is :clear(_)
}

test "a clamp that reads double isn't taken for a backward one on another phase" {
  expect fit_of([2000, -1000, -900]) == :wrong_size(200)
}

test "most of a trial's rounds have to fit by themselves" {
  good: Response = [1000, -500, -500]
  high: Response = [3000, -500, -2500]
  low: Response = [0, 0, 0]
  expect judge_trial([high, good, good, high, good], 1) == fit_of(good)
  expect judge_trial([high, good, good, low], 1) == :unsteady
  expect judge_trial([high, good, low], 1) == :unsteady
  expect judge_trial([good, low, low], 1) == :quiet
  expect judge_trial([], 1) == :quiet
}

test "an even number of rounds is judged the same either way round" {
  sign = each(1, -1)
  expect judge_trial([[0, 0, 0], [400 * sign, 0, 0]], 1) == :quiet
  expect judge_trial([[0, 0, 0], [499 * sign, 0, 0]], 1) == :quiet
  expect judge_trial([[0, 0, 0], [1000 * sign, 0, 0]], 1) == :wrong_size(50)
}
