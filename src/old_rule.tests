// These tests call the real C routine, in its sandbox.

fn above(days: Size) -> Spell { Spell { minutes: days * 1440, is_above_ground: true } }
fn below(days: Size) -> Spell { Spell { minutes: days * 1440, is_above_ground: false } }

test "the wait is the days above ground times the factor" {
  expect OldRule.wait_days([above(10), below(100), above(20)], 2.5) == 75
  expect OldRule.wait_days([below(100)], 2.5) == 0
  expect OldRule.wait_days([], 2.5) == 0
}

test "part of a day is rounded up, and an exact product isn't" {
  expect OldRule.wait_days([Spell { minutes: 1, is_above_ground: true }], 0.001) == 1
  expect OldRule.wait_days([above(50)], 1.1) == 55
}

test "the longest history and the largest factor don't overflow" {
  expect OldRule.wait_days([above(3_660_000)], 1000) == 3_660_000_000
}

test "the wait is the fewest days that cover the product" (log: [(u16, Bool)], factor: Factor) {
  spells = log.map(((minutes, is_above_ground)) => Spell { minutes, is_above_ground })
  surface_minutes = spells.filter(spell => spell.is_above_ground).sum(spell => spell.minutes)
  days = OldRule.wait_days(spells, factor)
  expect (days - 1) * 1_440_000 < surface_minutes * factor.units <= days * 1_440_000
}
