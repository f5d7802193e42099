// Which offers won, and why the others lost.
import ./money { Usd }
import ./offers { Offer }
import ./pricing
import ./products { Code, Name }
import ./quotes { Award, Quote }

pub type Verdict = won(Award) | lost(Loss) | not_qualified

// `rival` is the cheapest combination that uses the offer, and costs `extra` more than the winner.
pub data Loss { reason: Reason, rival: Quote, extra: Usd }

pub type Reason =
  | exclusive_with(Name)
  | other_coupon(Name)
  | units_taken(codes: List<Code>, takers: List<Name>)
  | nothing_to_save  // as when a coupon already covers the whole order

// `start` is the order at its list prices, and `best` is its cheapest combination.
pub fn judge(offer: Offer, all_offers: [Offer], start: Quote, best: Quote) -> Verdict {
  if best.award(offer) is some(award) { return :won(award) }
  rival = pricing.cheapest_with(all_offers, start, offer) else return :not_qualified
  :lost(Loss { reason: reason_for_loss(offer, best), rival, extra: rival.total() - best.total() })
}

fn reason_for_loss(offer: Offer, best: Quote) -> Reason {
  winners = best.awards.map(award => award.offer)
  if winners.first_where(winner => winner.excludes(offer)) is some(winner) {
    return :exclusive_with(winner.name)
  }

  if offer.is_coupon() and winners.first_where(winner => winner.is_coupon()) is some(winner) {
    return :other_coupon(winner.name)
  }

  codes = best.lines
    .filter(line => line.free < offer.units_of(line.product.code))
    .map(line => line.product.code)
  if codes.is_empty() { return :nothing_to_save }
  takers = winners.filter(winner => codes.any(code => winner.units_of(code) > 0))
  :units_taken(codes, takers.map(winner => winner.name))
}
