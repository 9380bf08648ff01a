#include "surface_rule.h"

#define MINUTES_PER_DAY 1440
#define FACTOR_SCALE 1000

int64_t surface_rule_wait_days(const struct logbook_entry *entries, size_t count, int64_t factor) {
  const int64_t divisor = MINUTES_PER_DAY * FACTOR_SCALE;
  int64_t surface_minutes = 0;

  for (size_t i = 0; i < count; i++) {
    if (entries[i].above_ground) surface_minutes += entries[i].minutes;
  }

  return (surface_minutes * factor + divisor - 1) / divisor;
}
