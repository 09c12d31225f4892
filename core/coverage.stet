// The answer for a use: how much fell under each rule, and why other rules were passed over.

import json { Json }
import ./entitlements { Entitlements }
import ./lots { Lifetime, Lot }
import ./reasons { PassedOver }
import ./rules { Source }
import ./uses { Units, Use }

pub data Draw {
  lot: Lot,
  units: Units,
  // When the plan ends a subscription's lot, for restoring to check. lot_ends.stet says why.
  lifetime: Lifetime? = none,
}

// Whether an earlier version saved this draw, without the lifetime that it would have today.
internal fn Draw.predates_lifetimes(self) -> Bool {
  @lot.subscription is not none and @lifetime is none
}

pub data Portion {
  rule: Text,
  source: Source,
  quantity: Units,
  // The lots that the units came from, oldest first. An unlimited rule has none.
  draws: List<Draw>,
}

// Each rule that was tried is in one of these lists, which are both in the plan's order. No rule is
// tried once the whole use is covered.
pub data Coverage { portions: List<Portion>, passed_over: List<PassedOver> }

// The rules ran out before the use was covered. The other rules could each have taken part of it.
pub data Uncovered { shortfall: Units, passed_over: List<PassedOver> }

pub Portion is Json

pub Portion is Shown {
  fn text(self) -> Text { "{@quantity} under {@rule}" }
}

pub Uncovered is Shown {
  fn text(self) -> Text {
    var message = "no rule covers {@shortfall.with_noun("unit", "units")} of the use"
    for passed in @passed_over { message.add("; {passed}") }
    message
  }
}

internal spec fn Portion.draws_on(self, subscription: Str) -> Bool {
  @draws.any(draw => draw.lot.subscription == subscription)
}

// Whether some reasons hold no account but the use's own. Every case is listed, so that a new one
// has to be judged too.
internal spec fn names_no_stranger(passed_over: [PassedOver], use: Use) -> Bool {
  every passed in passed_over {
    match passed.reason {
      :unmet(condition) | :excluded(condition) => if condition is :account(accounts) {
        accounts == [use.account]
      }
      :unlisted(account) => account == use.account
      :unlisted_kind(_) | :unlisted_value(_, _) | :no_attribute(_) => true
      :not_started(_) | :expired(_) | :no_group | :no_subscription | :used_up | :too_little(_) =>
        true
    }
  }
}

// Whether some reasons are short enough for a bill: none quotes more than ten kinds or values.
internal spec fn quotes_no_long_list(passed_over: [PassedOver]) -> Bool {
  every passed in passed_over {
    if passed.reason is :unmet(condition) | :excluded(condition) {
      if condition is :kind(items) | :attribute(_, items) { items.size <= 10 }
    }
  }
}

// The units that some draws take from one lot.
internal spec fn drawn_from(lot: Lot, draws: [Draw]) -> Int {
  draws.sum(draw => if draw.lot.key() == lot.key() { draw.units } else { 0 })
}

// The units that some portions take from one lot.
internal spec fn taken_from(lot: Lot, portions: [Portion]) -> Int {
  portions.sum(portion => drawn_from(lot, portion.draws))
}

// Whether some portions account for exactly a use's quantity, in one piece if it's indivisible.
internal spec fn adds_up(use: Use, portions: [Portion]) -> Bool {
  portions.sum(portion => portion.quantity) == use.quantity
    and (if use.is_indivisible { portions.size == min(use.quantity, 1) })
    and every portion in portions { portion.is_backed() }
}

// Whether a portion's units all come from its own allowance, or from nowhere if it's unlimited.
internal spec fn Portion.is_backed(self) -> Bool {
  match @source {
    :unlimited => @draws.size == 0
    :allowance(name) => @draws.sum(draw => draw.units) == @quantity
      and every draw in @draws { draw.lot.allowance == name }
  }
}

// Whether a portion draws only on lots that a recorded use may have drawn on.
internal spec fn Portion.may_have_been_drawn(self, entitlements: Entitlements, use: Use) -> Bool {
  every draw in @draws { draw.may_have_been_drawn(entitlements, use) }
}

internal spec fn Draw.may_have_been_drawn(self, entitlements: Entitlements, use: Use) -> Bool {
  entitlements.may_have_drawn_on(use, @lot)
    and (@lifetime is none or @lifetime == entitlements.lifetime_to_save(@lot))
}

// Whether a portion draws only on lots that a new use may draw on, and keeps their lifetimes.
internal spec fn Portion.may_be_drawn(self, entitlements: Entitlements, use: Use) -> Bool {
  every draw in @draws {
    entitlements.may_draw_on(use, draw.lot)
      and draw.lifetime == entitlements.lifetime_to_save(draw.lot)
  }
}
