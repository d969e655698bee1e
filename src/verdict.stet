// Which way of taking turns a workshop would pick, going by its own ranking.

import ./draft { Turns }
import ./kiln { WorkshopId }
import ./prospects { Lead, first_lead, is_first_lead, is_never_ahead }
import ./ways { Ways }

// The chances of single positions don't say which of them come together, so the risk of going short
// can differ even where they don't. The safer way is the one that leaves the workshop short less
// often.
pub type Verdict =
  | same
  | only_safer(Turns)
  | better(Turns)
  | better_but_riskier(better: Turns, safer: Turns)
  | mixed(straight: Lead, back_and_forth: Lead)  // Where each way is first ahead.

pub fn compare(id: WorkshopId, ways: Ways) -> Verdict {
  // A way is better if it's ahead somewhere and behind nowhere, in the workshop's own share.
  spec a = ways.straight.prospect(id, id)
  spec b = ways.back_and_forth.prospect(id, id)
  claim match (is_never_ahead(a, b), is_never_ahead(b, a)) {
    (true, true) => result is :same | :only_safer(_)
    (false, true) =>
      result == :better(:straight) or result == :better_but_riskier(:straight, :back_and_forth)
    (true, false) => result == :better(:back_and_forth)
      or result == :better_but_riskier(:back_and_forth, :straight)
    (false, false) =>
      result is :mixed(ahead, behind) and is_first_lead(ahead, a, b) and is_first_lead(behind, b, a)
  }

  // A workshop is never told that it makes no difference when its chance of a position, or its risk
  // of going short, would change.
  spec short_a = ways.straight.times_short(id)
  spec short_b = ways.back_and_forth.times_short(id)
  claim if result is :same { a == b and short_a == short_b }

  // A way is never simply called better when it would leave the workshop short more often.
  claim if result is :better(way) {
    (way == :straight and short_a <= short_b) or (way == :back_and_forth and short_b <= short_a)
  }

  // A way is only called safer when it would leave the workshop short less often.
  claim if result is :only_safer(way) | :better_but_riskier(_, way) {
    (way == :straight and short_a < short_b) or (way == :back_and_forth and short_b < short_a)
  }

  straight = ways.straight.viewpoints[id].prospects[id]
  back_and_forth = ways.back_and_forth.viewpoints[id].prospects[id]
  added_risk = ways.back_and_forth.tally.risks[id].short - ways.straight.tally.risks[id].short
  match (first_lead(straight, back_and_forth), first_lead(back_and_forth, straight)) {
    (none, none) if added_risk > 0 => :only_safer(:straight)
    (none, none) if added_risk < 0 => :only_safer(:back_and_forth)
    (none, none) => :same
    (some(_), none) if added_risk < 0 => :better_but_riskier(:straight, :back_and_forth)
    (some(_), none) => :better(:straight)
    (none, some(_)) if added_risk > 0 => :better_but_riskier(:back_and_forth, :straight)
    (none, some(_)) => :better(:back_and_forth)
    (some(ahead), some(behind)) => :mixed(ahead, behind)
  }
}
