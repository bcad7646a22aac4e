// Compresses a loop, in two passes.
//
// The first pass finds what every band would cost at any cutoff, which needs only its energy. The
// second codes the frames at the lowest cutoff that fits. One cutoff serves the whole loop, so its
// quality is steady, and busy moments get more bits than calm ones.
//
// That gives a draft, which nearly always stands. In stereo, trimming.stet checks its sides. And if
// join.stet finds that its join is coded less well than the rest, the frames there are boosted and
// written again, so long as that doesn't cost the rest too much.

import ./budget { BitRate, BitRateTooLow, allowed_size, fits, rate_for_size }
import ./drafts { Draft, Drafter }
import ./header { describes }
import ./join { Judge, Verdict }
import ./masking
import ./naming { is_named }
import ./seals { is_sealed }
import ./sound { Sound }
import ./survey { Boosts, Survey }

pub fn encode(input: Sound, bit_rate: BitRate) -> List<u8> fails BitRateTooLow {
  claim if succeeds {
    is_sealed(result) and not is_named(result) and fits(result.size, input, bit_rate)
  }

  claim if fails too_low { too_low.needed > bit_rate }
  claim if succeeds {
    describes(result, input.samples.size / input.channels, input.sample_rate, input.channels)
  }

  survey = Survey(input)
  allowed = allowed_size(input, bit_rate)
  if survey.fixed_bits > 8 * allowed {
    fail BitRateTooLow { needed: rate_for_size(input, survey.fixed_bits.ceil_div(8)) }
  }

  drafter = Drafter { input, survey, allowed }
  var judge = Judge(input), draft = drafter.unboosted()
  verdict = judge.verdict(draft, drafter.survey.near_frames)
  if verdict is :rough(advice) {
    var search = Search { drafter, judge, best: draft, roughness: advice.roughness }
    search.run(advice.next)
    draft = search.best
  }

  file = take draft.file
  if file.size > allowed { panic("the frames are no larger than their survey foretold") }
  file
}

// Looks for a draft whose join is good. Failing that, `best` is the least rough that isn't harmful.
type Search { drafter: Drafter, judge: Judge, best: Draft, roughness: Int }

fn Search.run(edit self, advised: Boosts) {
  var draft = @drafter.with_boosts(@best, advised)
  loop {
    match @consider(draft) {
      :good => return
      :rough(advice) => draft = @drafter.with_boosts(draft, advice.next)
      :harmful => break
    }
  }

  // The judge's advice cost too much, but a smaller step or another frame may not.
  loop {
    start = copy @best
    for place, boost in start.boosts {
      if boost == masking.max_boost { continue }
      var boosts = copy start.boosts
      boosts[place] = boost + 1
      if @consider(@drafter.with_boosts(start, boosts)) is :good { return }
    }

    if @best.boosts == start.boosts { return }
  }
}

fn Search.consider(edit self, draft: Draft) -> Verdict {
  verdict = @judge.verdict(draft, @drafter.survey.near_frames)
  match verdict {
    :good => @best = draft
    :rough(advice) if advice.roughness < @roughness =>
      (@best, @roughness) = (draft, advice.roughness)
    :rough(_) | :harmful => {}
  }

  verdict
}
