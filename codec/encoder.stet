// Compresses a loop.
//
// survey.stet finds what its bands would cost, and drafts.stet writes a file that fits the bit
// rate. That draft nearly always stands. If join.stet finds that its join is coded less well than
// the rest, join_search.stet tries others that have more bits there.

import ./budget { BitRate, BitRateTooLow, allowed_size, fits, rate_for_size }
import ./drafts { Draft, Drafter }
import ./header { describes }
import ./join_search
import ./naming { is_named }
import ./seals { is_sealed }
import ./sound { Sound }
import ./survey { Survey }

pub fn encode(input: Sound, bit_rate: BitRate) -> List<u8> fails BitRateTooLow {
  claim if succeeds {
    is_sealed(result) and not is_named(result) and fits(result.size, input, bit_rate)
  }

  claim if fails too_low { too_low.needed > bit_rate }
  claim if succeeds {
    describes(result, input.samples.size / input.channels, input.sample_rate, input.channels)
  }

  survey = Survey(input)
  allowed = allowed_size(input, bit_rate)
  if survey.fixed_bits > 8 * allowed {
    fail BitRateTooLow { needed: rate_for_size(input, survey.fixed_bits.ceil_div(8)) }
  }

  Draft { file, .. } = join_search.best_draft(Drafter { input, survey, allowed })
  if file.size > allowed { panic("the frames are no larger than their survey foretold") }
  file
}
