#include "logger.h"

#include <stdlib.h>
#include <string.h>

void logger_init(struct logger *logger, int64_t step_um) {
  *logger = (struct logger){.step_um = step_um};
  pulse_init(&logger->decoder);
}

void logger_free(struct logger *logger) { free(logger->defects); }

void logger_sample(struct logger *logger, uint8_t sample) {
  int step = pulse_step(&logger->decoder, sample);

  logger->counter += step;
  logger->odometer += abs(step);
}

void logger_reset_counter(struct logger *logger) { logger->counter = 0; }

static int make_slot(struct logger *logger, size_t number) {
  if (number < logger->slots) return 0;
  if (number >= SIZE_MAX / 2 / sizeof(struct defect)) return -1;

  size_t slots = 2 * (number + 1);
  struct defect *defects = realloc(logger->defects, slots * sizeof *defects);
  if (!defects) return -1;

  memset(defects + logger->slots, 0, (slots - logger->slots) * sizeof *defects);
  logger->defects = defects;
  logger->slots = slots;
  return 0;
}

static enum defect_state state_of(const struct logger *logger, size_t number) {
  return number < logger->slots ? logger->defects[number].state : DEFECT_UNUSED;
}

int logger_start_defect(struct logger *logger, size_t number) {
  if (state_of(logger, number) == DEFECT_OPEN) return 0;
  if (make_slot(logger, number) != 0) return -1;

  struct defect *defect = &logger->defects[number];
  if (defect->state == DEFECT_UNUSED) defect->position = logger->counter;
  defect->opened_at = logger->odometer;
  defect->state = DEFECT_OPEN;
  return 0;
}

void logger_end_defect(struct logger *logger, size_t number) {
  if (state_of(logger, number) != DEFECT_OPEN) return;

  struct defect *defect = &logger->defects[number];
  defect->length += logger->odometer - defect->opened_at;
  defect->state = DEFECT_ENDED;
}

/* Rounds toward zero. The thousands are scaled apart so that the product can't overflow. */
static int64_t to_millimetres(const struct logger *logger, int64_t steps) {
  return steps / 1000 * logger->step_um + steps % 1000 * logger->step_um / 1000;
}

int logger_entry(const struct logger *logger, size_t number, struct log_entry *entry) {
  if (state_of(logger, number) == DEFECT_UNUSED) return 0;

  const struct defect *defect = &logger->defects[number];
  int is_open = defect->state == DEFECT_OPEN;
  int64_t length = defect->length + (is_open ? logger->odometer - defect->opened_at : 0);

  entry->start_mm = to_millimetres(logger, defect->position);
  entry->end_mm = to_millimetres(logger, defect->position + length);
  entry->is_open = is_open;
  return 1;
}
