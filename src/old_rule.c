// The C side of old_rule.stet, which hands the spells to the crew's routine.
// files: legacy
// cc: -Ilegacy legacy/surface_rule.c
#include "stet.h"
#include "surface_rule.h"

static int64_t old_rule_wait_days(SpellList spells, Factor factor) {
  struct logbook_entry *entries = stet_allocate(spells.size * sizeof *entries);
  for (size_t i = 0; i < spells.size; i++) {
    entries[i].minutes = spells.data[i].minutes;
    entries[i].above_ground = spells.data[i].is_above_ground;
  }

  return surface_rule_wait_days(entries, spells.size, factor.units);
}
