// The shift crew's days-above-ground rule. The routine is in legacy/, and old_rule.c calls it.

// The days of waiting for each day above ground. It's exact, since as floats 1.1 times 50 days
// would round up to 56. The ranges here keep the routine's product within 64 bits.
pub type Factor = Decimal(3) where 0 <= it <= 1000

pub data Spell { minutes: Int, is_above_ground: Bool } where minutes >= 0

// Ten thousand years, which is the whole calendar.
const max_minutes = 10_000 * 366 * 24 * 60

pub type WaitDays = Int where 0 <= it <= 10_000 * 366 * 1000

pub port OldRule {
  wait_days(spells: [Spell], factor: Factor) readonly -> WaitDays
    require spells.sum(spell => spell.minutes) <= max_minutes
}
