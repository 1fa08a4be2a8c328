#include "pulse.h"

/* Indexed by the last sample and then the new one. Paying out goes 0, 1, 3, 2. If both channels
 * changed, a sample was missed and the direction is unknown, so nothing is counted. */
static const int8_t steps[4][4] = {
    {0, 1, -1, 0},
    {-1, 0, 0, 1},
    {1, 0, 0, -1},
    {0, -1, 1, 0},
};

void pulse_init(struct pulse_decoder *decoder) {
  decoder->has_sample = 0;
  decoder->last_sample = 0;
}

int pulse_step(struct pulse_decoder *decoder, uint8_t sample) {
  uint8_t channels = sample & 3;
  int step = decoder->has_sample ? steps[decoder->last_sample][channels] : 0;

  decoder->has_sample = 1;
  decoder->last_sample = channels;
  return step;
}
