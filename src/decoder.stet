// The old logger's pulse decoding, which the new positioning keeps. decoder.c answers the port with
// legacy/pulse.c.

// The wheel's two channels at one moment, as the bits of a number.
pub type Sample = u8 where it <= 3

// How far the wheel turned between two samples: 1 pays cable out, and -1 winds it in.
pub type Step = i8 where -1 <= it <= 1

// Remembers the last sample, so a survey's samples can be decoded a piece at a time.
pub foreign type Decoder

pub port Decoding {
  Decoder.open() -> Decoder

  // Returns a step for each sample.
  Decoder.decode(edit self, samples: [Sample]) -> List<Step>
}
