/* The shift crew's days-above-ground rule. */
#ifndef SURFACE_RULE_H
#define SURFACE_RULE_H

#include <stddef.h>
#include <stdint.h>

struct logbook_entry {
  int64_t minutes;
  int above_ground;
};

/* Returns the whole days that a part has to wait underground: its days above ground times the
 * factor, rounded up. The factor is in thousandths, so 2500 means two and a half. The total
 * minutes times the factor has to fit in 62 bits. */
int64_t surface_rule_wait_days(const struct logbook_entry *entries, size_t count, int64_t factor);

#endif
