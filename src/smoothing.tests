test "a steady character has a steady band" {
  expect thickness([3, 3, 3], 4, each(0, 1, 1_000_000)) == List.filled(13, 3 * one_mention)
}

test "a cameo rises and falls within its own chapter, and blending doesn't lower it" {
  expect thickness([0, 12, 0], 4, each(0, 1, 1_000_000)).map(value => value / one_mention)
    == [0, 0, 0, 0, 0, 6, 12, 6, 0, 0, 0, 0, 0]
}

test "the top of a fade isn't rounded up past the count" {
  expect thickness([0, 12, 0], 900, 0).max() == 12 * one_mention
}

test "with no blending, the middle of a chapter shows its own count" {
  band = thickness([1, 9, 2], 2, 0)
  expect [band[1], band[3], band[5]] == [one_mention, 9 * one_mention, 2 * one_mention]
}

test "more blending flattens a spike more" {
  peaks = [0, 1, 2].map(blend => thickness([1, 1, 1, 50, 1, 1, 1], 2, blend)[7])
  expect peaks[0] > peaks[1] > peaks[2]
}

type FewSteps = Int where 2 <= it <= 12

test "a band is never thicker than its busiest chapter" (
  counts: List<u16>,
  steps: FewSteps,
  blend: u8,
) {
  most = Int(counts.max() else 0)
  expect thickness(counts.map(count => Size(count)), steps, blend)
    .all(value => value <= most * one_mention)
}
