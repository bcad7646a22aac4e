// Looks for the boosts that make a loop's join good, without costing the rest too much.
//
// The search is local. It only ever raises a boost, so it can miss a draft that would have done.

import ./audition { Audition, Heard }
import ./drafts { Draft, Drafter }
import ./join { Judge, Verdict }
import ./masking { max_boost }
import ./survey { Boosts }

// Returns a draft whose join is good, or failing that, the least rough one that isn't harmful.
pub fn best_draft(drafter: Drafter) -> Draft {
  claim result.is_of(drafter.input)

  var judge = Judge(drafter.input, drafter.survey.near_frames)
  first = drafter.unboosted()
  :rough(advice) = judge.verdict(first) else return first

  unboosted = listen_to(drafter, first)
  var search = JoinSearch { drafter, judge, unboosted, best: first, roughness: advice.roughness }
  if not search.follow_advice(advice.next) { search.boost_frames_singly() }
  take search.best
}

type JoinSearch {
  drafter: read Drafter,
  judge: Judge,
  unboosted: Heard,  // Harm is measured against this.
  best: Draft,
  roughness: Int,  // This is the best draft's.
}
  claim @best.is_of(@drafter.input)

// Takes the judge's advice for as long as it does no harm. Returns whether that gave a good join.
fn JoinSearch.follow_advice(edit self, advised: Boosts) -> Bool {
  var draft = @drafter.with_boosts(@best, advised)
  while not @is_harmful(draft) {
    :rough(advice) = @consider(draft) else return true
    draft = @drafter.with_boosts(draft, advice.next)
  }

  false
}

// Where the judge's advice costs too much, a smaller step or another frame may not.
fn JoinSearch.boost_frames_singly(edit self) {
  loop {
    start = copy @best
    for place, boost in start.boosts {
      if boost == max_boost { continue }
      var boosts = copy start.boosts
      boosts[place] = boost + 1
      draft = @drafter.with_boosts(start, boosts)

      // Without this step, the prover reads through the whole writer, and doesn't finish.
      prove draft.is_of(@drafter.input)
      if not @is_harmful(draft) and @consider(draft) is :good { return }
    }

    if @best.boosts == start.boosts { return }
  }
}

// Judges a draft that isn't harmful, and keeps it if it's the best so far.
fn JoinSearch.consider(edit self, draft: Draft) -> Verdict {
  proved require draft.is_of(@drafter.input)

  verdict = @judge.verdict(draft)
  match verdict {
    :good => @best = draft
    :rough(advice) if advice.roughness < @roughness =>
      (@best, @roughness) = (draft, advice.roughness)
    :rough(_) => {}
  }

  verdict
}

// Boosts may add up to 3 dB to each channel's error over the whole loop.
fn JoinSearch.is_harmful(self, draft: Draft) -> Bool {
  for channel, totals in listen_to(@drafter, draft) {
    if 100 * totals.error > 199 * @unboosted[channel].error { return true }
  }

  false
}

fn listen_to(drafter: Drafter, draft: Draft) -> Heard {
  Audition(drafter.input, draft.file, draft.settings).sample()
}
