// The C side of old_logger.stet.
// files: legacy
// cc: -Ilegacy legacy/logger.c legacy/pulse.c
#include <stdlib.h>
#include "logger.h"
#include "stet.h"

struct Logger {
  struct logger logger;
};

static Logger *old_logger_Logger_open(int64_t wheel) {
  Logger *self = malloc(sizeof *self);
  if (!self) abort();
  logger_init(&self->logger, wheel);
  return self;
}

static void old_logger_Logger_read_samples(Logger *self, Bytes samples) {
  for (size_t i = 0; i < samples.size; i++) logger_sample(&self->logger, samples.data[i]);
}

static void old_logger_Logger_reset_counter(Logger *self) { logger_reset_counter(&self->logger); }

static void old_logger_Logger_start_defect(Logger *self, int64_t defect) {
  if (logger_start_defect(&self->logger, (size_t)defect) != 0) abort();
}

static void old_logger_Logger_end_defect(Logger *self, int64_t defect) {
  logger_end_defect(&self->logger, (size_t)defect);
}

static EntryList old_logger_Logger_entries(Logger *self) {
  EntryList entries = {0};
  for (size_t number = 0; number < self->logger.slots; number++) {
    struct log_entry found;
    if (!logger_entry(&self->logger, number, &found)) continue;
    stet_push(&entries, (Entry){
      .defect = (int64_t)number, .start = found.start_mm, .end = found.end_mm, .is_open = found.is_open,
    });
  }
  return entries;
}

static void old_logger_free_Logger(Logger *self) {
  logger_free(&self->logger);
  free(self);
}
