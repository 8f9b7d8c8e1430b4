const ruiz = Report { player: "Ruiz", grade: 55 }

test "a bad report, or a grade off the scale, is rejected with no retry" {
  expect next_step(:parse, :bad, 1, 2, :unmarked) == :end(:rejected)
  off_scale = Report { ..ruiz, grade: each(0, 15, 19, 57, 81, 85, 999) }
  expect next_step(:parse, :ok(off_scale), 1, 2, :unmarked) == :end(:rejected)
}

test "a failed call is repeated until the tries are used" {
  expect next_step(each(Phase.all), :failure, 1, 2, :unmarked) == :again
  expect next_step(:parse, :failure, 2, 2, :unmarked) == :end(:failed)
  expect next_step(:publish, :failure, 2, 2, :unmarked) == :end(:unpublished)
}

test "a marked parse ends by its mark, whatever it answered" (answer: CallResult) {
  expect next_step(:parse, answer, 1, 2, :replaced) == :end(:replaced)
  expect next_step(:parse, answer, 1, 2, :withdrawn) == :end(:withdrawn)
  expect next_step(:parse, answer, 1, 2, :stopped) == :end(:stopped)
}

test "after a stop, a publish call's answer counts but there's no further try" {
  expect next_step(:publish, :ok(ruiz), 1, 2, :stopped) == :end(:published(ruiz))
  expect next_step(:publish, :failure, 1, 2, :stopped) == :end(:unpublished)
}
