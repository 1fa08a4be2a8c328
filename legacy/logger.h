/* The older inspection logger, for one survey.
 *
 * A defect's position is the counter when it was first started. Its length is how far the wheel
 * turned, either way, while it was open. The logger knows nothing of joints or of other surveys. */
#ifndef LOGGER_H
#define LOGGER_H

#include <stddef.h>
#include <stdint.h>

#include "pulse.h"

enum defect_state { DEFECT_UNUSED = 0, DEFECT_OPEN, DEFECT_ENDED };

struct defect {
  enum defect_state state;
  int64_t position;  /* The counter at its first start. */
  int64_t length;    /* The steps in its finished passes. */
  int64_t opened_at; /* The odometer at its latest start. */
};

struct logger {
  struct pulse_decoder decoder;
  int64_t step_um;
  int64_t counter;        /* Steps out less steps in, since the last reset. */
  int64_t odometer;       /* Steps either way. */
  struct defect *defects; /* Indexed by the defect's number. */
  size_t slots;
};

struct log_entry {
  int64_t start_mm;
  int64_t end_mm;
  int is_open;
};

void logger_init(struct logger *logger, int64_t step_um);
void logger_free(struct logger *logger);

void logger_sample(struct logger *logger, uint8_t sample);
void logger_reset_counter(struct logger *logger);

/* Does nothing if the defect is open already. Returns 0, or -1 if memory ran out. */
int logger_start_defect(struct logger *logger, size_t number);

/* Does nothing unless the defect is open. */
void logger_end_defect(struct logger *logger, size_t number);

/* Fills in the entry and returns 1, or returns 0 if the defect was never started. An open defect has
 * its length so far. */
int logger_entry(const struct logger *logger, size_t number, struct log_entry *entry);

#endif
