/* Decodes the two channels of the wheel that the cable runs over. */
#ifndef PULSE_H
#define PULSE_H

#include <stdint.h>

struct pulse_decoder {
  int has_sample;
  uint8_t last_sample;
};

void pulse_init(struct pulse_decoder *decoder);

/* Takes the next sample, whose two low bits are the channels. Returns 1 if cable was paid out, -1
 * if it was wound in, or else 0. The first sample only shows where the wheel stands. */
int pulse_step(struct pulse_decoder *decoder, uint8_t sample);

#endif
