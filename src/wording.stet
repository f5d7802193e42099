// Sentences about offers, which the clerk can read out to the customer.
import ./money { dollars }
import ./offers { Coupon, Offer }
import ./products { Code }
import ./quotes { Award }
import ./verdicts { Loss }

pub fn terms(offer: Offer) -> Text {
  deal = match offer.deal {
    :bundle(bundle) => "{bundle.items.map((code, needed) => units(code, needed)).join(" + ")} for {dollars(bundle.price)}"
    :quantity_break(quantity_break) => {
      tiers =
        quantity_break.tiers.map(tier => "{dollars(tier.each)} from {tier.from.with_commas()}")
      "{quantity_break.product} at {tiers.join(", ")}"
    }
    :coupon(coupon) => coupon_terms(coupon)
  }

  if offer.is_exclusive { "{deal} (exclusive)" } else { deal }
}

fn coupon_terms(coupon: Coupon) -> Text {
  off = match coupon.off {
    :amount(amount) => dollars(amount)
    :percent(percent) => "{percent}%"
  }

  minimum = if coupon.min_spend > 0 { " {dollars(coupon.min_spend)} or more" } else { "" }
  "{off} off{minimum} with code {coupon.code}"
}

pub fn win(award: Award) -> Text {
  extent = match award.offer.deal {
    :bundle(_) => " on {award.times.with_noun("bundle", "bundles")}"
    :quantity_break(quantity_break) => " on {units(quantity_break.product, award.times)}"
    :coupon(_) => ""
  }

  "Saves {dollars(award.saving)}{extent}."
}

pub fn loss(lost: Loss) -> Text {
  reason: Text = match lost.reason {
    :exclusive_with(winner) => "It and {winner} are both exclusive."
    :other_coupon(winner) => "Only one coupon counts, and {winner} won."
    :units_taken(codes, takers) => "Its {codes.join(" and ")} went to {takers.join(" and ")}."
    :nothing_to_save => "There's nothing left for it to save."
  }

  cost = if lost.extra == 0 { "the same" } else { "{dollars(lost.extra)} more" }
  "{reason} Using it would cost {cost}."
}

fn units(code: Code, quantity: Int) -> Text { "{quantity.with_commas()} {code}" }
