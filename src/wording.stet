// Sentences about offers, which the clerk can read out to the customer.
import ./money { Usd, dollars }
import ./offers { Coupon, Offer }
import ./products { Code }
import ./quotes { Award, Quote }
import ./unlocks { Unlock }
import ./verdicts { Loss }

pub fn terms(offer: Offer) -> Text {
  deal = match offer.deal {
    :bundle(bundle) => "{bundle.items.map((code, needed) => units(code, needed)).join(" + ")} for {dollars(bundle.price)}"
    :quantity_break(quantity_break) => {
      tiers =
        quantity_break.tiers.map(tier => "{dollars(tier.each)} from {tier.from.with_commas()}")
      "{quantity_break.product} at {tiers.join(", ")}"
    }
    :coupon(coupon) => coupon_terms(coupon)
  }

  if offer.is_exclusive { "{deal} (exclusive)" } else { deal }
}

fn coupon_terms(coupon: Coupon) -> Text {
  off = match coupon.off {
    :amount(amount) => dollars(amount)
    :percent(percent) => "{percent}%"
  }

  minimum = if coupon.min_spend > 0 { " {dollars(coupon.min_spend)} or more" } else { "" }
  "{off} off{minimum} with code {coupon.code}"
}

pub fn combination(quote: Quote) -> Text {
  if quote.awards.is_empty() { return "No offers" }
  parts = quote.awards.map(award => {
    if award.times == 1 {
      "{award.offer.name}"
    } else {
      "{award.offer.name} ×{award.times.with_commas()}"
    }
  })

  parts.join(" + ")
}

pub fn win(award: Award) -> Text {
  extent = match award.offer.deal {
    :bundle(_) => " on {award.times.with_noun("bundle", "bundles")}"
    :quantity_break(quantity_break) => " on {units(quantity_break.product, award.times)}"
    :coupon(_) => ""
  }

  "Saves {dollars(award.saving)}{extent}."
}

pub fn loss(lost: Loss) -> Text {
  reason: Text = match lost.reason {
    :exclusive_with(winner) => "It and {winner} are both exclusive."
    :other_coupon(winner) => "Only one coupon counts, and {winner} won."
    :units_taken(codes, takers) => "Its {codes.join(" and ")} went to {takers.join(" and ")}."
    :nothing_to_save => "There's nothing left for it to save."
  }

  cost = if lost.extra == 0 { "the same" } else { "{dollars(lost.extra)} more" }
  "{reason} Using it would cost {cost}."
}

// `best` is the order as it stands.
pub fn unlock(offer: Offer, suggestion: Unlock, best: Quote) -> Text {
  parts = suggestion.additions.map(addition => {
    is_its_code = offer.deal is :coupon(coupon) and coupon.code == addition.code
    if is_its_code { "code {addition.code}" } else { units(addition.code, addition.change) }
  })

  if not suggestion.wins {
    return "Adding {parts.join(" + ")} would qualify, but it would lose."
  }

  goal = if best.award(offer) is none { "to get it" } else { "for the next tier" }
  "Add {parts.join(" + ")} {goal}, {price_change(suggestion.total - best.total())}."
}

fn price_change(change: Usd) -> Text {
  if change == 0 { return "at no extra cost" }
  if change > 0 { "for {dollars(change)} more" } else { "and pay {dollars(-change)} less" }
}

fn units(code: Code, quantity: Int) -> Text { "{quantity.with_commas()} {code}" }
