// The C side of decoder.stet.
// files: legacy
// cc: -Ilegacy legacy/pulse.c
#include <stdlib.h>
#include "pulse.h"
#include "stet.h"

struct Decoder {
  struct pulse_decoder pulses;
};

static Decoder *decoder_Decoder_open(void) {
  Decoder *self = malloc(sizeof *self);
  if (!self) abort();
  pulse_init(&self->pulses);
  return self;
}

static I8List decoder_Decoder_decode(Decoder *self, Bytes samples) {
  I8List steps = {stet_allocate(samples.size), samples.size};
  for (size_t i = 0; i < samples.size; i++) {
    steps.data[i] = pulse_step(&self->pulses, samples.data[i]);
  }
  return steps;
}

static void decoder_free_Decoder(Decoder *self) { free(self); }
