// Decides which rules cover a use. Nothing here changes the stock.

import time { Date }
import ./coverage { Coverage, Draw, Portion, Uncovered, drawn_from, taken_from }
import ./entitlements { Entitlements }
import ./lots { Allowance, Holder, Lot, Term }
import ./order {
  Pass, are_shares, can_cover, explains, is_drained, is_oldest_first, is_right_coverage,
  is_right_refusal, is_true, left_under, matches, outcome_after, share_of, stays_covered,
  taken_under, wastes_no_rule,
}
import ./reasons { PassedOver, Reason }
import ./rules { IndexedRule }
import ./stock { Stock }
import ./uses { Units, Use }

type Offer = covers(Portion) | passes(Reason)

internal fn cover(entitlements: Entitlements, stock: Stock, use: Use) -> Coverage fails Uncovered {
  claim succeeds == can_cover(entitlements, stock, use)
  claim if succeeds { is_right_coverage(result, entitlements, stock, use) }
  claim if fails refusal { is_right_refusal(refusal, entitlements, stock, use) }
  claim if succeeds and not use.is_indivisible {
    wastes_no_rule(result.portions, entitlements, stock, use)
  }

  claim if succeeds {
    result.portions.sum(portion => portion.quantity) == use.quantity
  }

  claim if succeeds and use.is_indivisible { result.portions.size == min(use.quantity, 1) }
  claim if succeeds {
    every portion in result.portions {
      is_allowed(portion, entitlements.plan.rules, use)
        and portion.may_be_drawn(entitlements, use)
        and is_oldest_first(portion, entitlements, stock, use)
    }
  }

  claim if succeeds {
    every lot: Lot {
      taken_from(lot, result.portions) <= stock.unspent_in(lot, use.date)
    }
  }

  claim if any rule in entitlements.plan.rules {
    rule.draws_on is :unlimited and matches(rule.as_written(), use)
  } {
    succeeds
  }

  var portions = List<Portion>(), passed_over = List<PassedOver>()
  var wanted: Units = use.quantity

  // A use only spills past an allowance by emptying it, which the stock doesn't show yet.
  var emptied = Set<Text>()
  for at, rule in entitlements.plan.rules {
    spec so_far = outcome_after(at, entitlements, stock, use)

    // The answer so far is the one that order.stet asks for.
    invariant wanted == so_far.wanted and are_shares(portions, so_far.shares)
    invariant explains(passed_over, so_far.passes, entitlements, use)
    invariant if wanted > 0 {
      every name: Text {
        taken_under(:allowance(name), so_far.shares)
          == if emptied.has(name) {
            left_under(:allowance(name), entitlements, stock, use)
          } else {
            0
          }
      }
    }

    // A divisible use has drained every matching rule that it went past.
    invariant every portion in portions {
      entitlements.plan.rules[..at].any(tried => tried.name == portion.rule)
    }

    invariant if not use.is_indivisible { wastes_no_rule(portions, entitlements, stock, use) }
    invariant if wanted > 0 {
      every name in emptied {
        is_drained(:allowance(name), portions, entitlements, stock, use)
      }
    }

    invariant if wanted > 0 and not use.is_indivisible {
      every tried in entitlements.plan.rules[..at] {
        if matches(tried.as_written(), use) {
          is_drained(tried.draws_on, portions, entitlements, stock, use)
        }
      }
    }

    // The portions add up, and take no more than each lot has.
    invariant portions.sum(portion => portion.quantity) + wanted == use.quantity
    invariant if use.is_indivisible {
      portions.size == if wanted == use.quantity { 0 } else { 1 }
    }

    invariant if use.is_indivisible { wanted == 0 or wanted == use.quantity }
    invariant every lot: Lot {
      taken_from(lot, portions)
        <= if emptied.has(lot.allowance) { stock.unspent_in(lot, use.date) } else { 0 }
    }

    invariant every tried in entitlements.plan.rules[..at] {
      if tried.draws_on is :unlimited and matches(tried.as_written(), use) { wanted == 0 }
    }

    if wanted == 0 {
      proof stays_covered(at, entitlements, stock, use)
      break
    }

    match take offer(entitlements, stock, use, rule, wanted, emptied) {
      :passes(reason) => passed_over.push(PassedOver { rule: rule.name, reason })
      :covers(portion) => {
        if portion.source is :allowance(name) { emptied.add(name) }
        wanted -= portion.quantity
        portions.push(portion)
      }
    }
  }

  if wanted > 0 { fail Uncovered { shortfall: wanted, passed_over } }
  Coverage { portions, passed_over }
}

// Returns what one rule does with the part of a use that's still wanted.
fn offer(
  entitlements: Entitlements,
  stock: Stock,
  use: Use,
  rule: IndexedRule,
  wanted: Units,
  emptied: Set<Text>,
) -> Offer {
  require wanted > 0
  proved require if rule.draws_on is :allowance(name) { entitlements.allowance(name) is not none }
  proved require if use.is_indivisible { wanted == use.quantity }
  spec is_emptied = rule.draws_on is :allowance(name) and emptied.has(name)
  spec left = if is_emptied { 0 } else { left_under(rule.draws_on, entitlements, stock, use) }

  claim match result {
    :covers(portion) => portion.quantity == share_of(wanted, rule.as_written(), left, use)
    :passes(reason) => share_of(wanted, rule.as_written(), left, use) == 0
      and is_true(reason, Pass { rule: rule.as_written(), left }, entitlements, use)
  }

  claim if result is :covers(portion) {
    matches(rule.as_written(), use)
      and portion.rule == rule.name
      and portion.source == rule.draws_on
      and portion.is_backed()
      and portion.may_be_drawn(entitlements, use)
      and is_oldest_first(portion, entitlements, stock, use)
      and 0 < portion.quantity <= wanted
      and if use.is_indivisible or rule.draws_on is :unlimited { portion.quantity == wanted }
  }

  claim if result is :covers(portion) {
    every lot: Lot {
      is_open =
        rule.draws_on is :allowance(name) and name == lot.allowance and not emptied.has(name)
      drawn_from(lot, portion.draws) <= if is_open { stock.unspent_in(lot, use.date) } else { 0 }
    }
  }

  claim if matches(rule.as_written(), use) and not use.is_indivisible and not is_emptied {
    match result {
      :covers(portion) =>
        portion.quantity == wanted or is_drained(rule.draws_on, [portion], entitlements, stock, use)
      :passes(_) => is_drained(rule.draws_on, [], entitlements, stock, use)
    }
  }

  claim if rule.draws_on is :unlimited and matches(rule.as_written(), use) { result is :covers(_) }

  if rule.mismatch(use) is some(reason) { return :passes(reason) }
  :allowance(name) = rule.draws_on else return :covers(Portion {
    rule: rule.name,
    source: :unlimited,
    quantity: wanted,
    draws: [],
  })

  allowance = entitlements.allowance(name) else panic("a checked plan has each rule's allowance")
  if use.date < allowance.first_day { return :passes(:not_started(allowance.first_day)) }
  if allowance.last_day is some(last) and use.date > last { return :passes(:expired(last)) }
  holder = allowance.holder_for(use) else return :passes(:no_group)
  terms = entitlements.terms(allowance, holder)
  if not terms.any(term => term.includes(use.date)) { return :passes(:no_subscription) }
  if emptied.has(name) { return :passes(:used_up) }

  prove every lot: Lot {
    if lot.allowance == name and entitlements.may_draw_on(use, lot) {
      terms.any(term => allowance.is_open_lot(holder, term, use.date, lot))
    }
  } by {
    if entitlements.term(allowance, holder, lot.subscription) is some(term) {
      prove terms.has(term)
    }
  }

  (draws, quantity) = draw_oldest_first(stock, allowance, holder, terms, use.date, wanted)
  if quantity == 0 { return :passes(:used_up) }
  if use.is_indivisible and quantity < wanted { return :passes(:too_little(quantity)) }
  :covers(Portion { rule: rule.name, source: rule.draws_on, quantity, draws })
}

// Returns draws for as much of what's wanted as the holder has, and their total.
fn draw_oldest_first(
  stock: Stock,
  allowance: Allowance,
  holder: Holder,
  terms: [Term],
  date: Date,
  wanted: Units,
) -> (List<Draw>, Units) {
  proved require allowance.goes_oldest_first(holder, terms, date)
  claim result.0.sum(draw => draw.units) == result.1
  claim result.1 == min(wanted, stock.left_for(allowance, holder, terms, date))
  claim every at, draw in result.0 {
    terms.any(term => is_drawn_on(draw, allowance, holder, term, date))
      and draw.units > 0
      and every earlier in result.0[..at] { earlier.lot.is_older_than(draw.lot) }
  }

  claim every lot: Lot {
    is_passed = result.1 < wanted or result.0.any(draw => lot.is_older_than(draw.lot))
    if is_passed and terms.any(term => allowance.is_open_lot(holder, term, date, lot)) {
      drawn_from(lot, result.0) == stock.left_in(lot, date)
    }
  }

  claim every lot: Lot {
    drawn_from(lot, result.0)
      <= if lot.allowance == allowance.name { stock.unspent_in(lot, date) } else { 0 }
  }

  var draws = List<Draw>()
  var total: Units = 0
  for done, term in terms {
    // Each of the claims above holds of the terms that are done.
    invariant draws.sum(draw => draw.units) == total

    // They've given all that they can of what's wanted.
    invariant total == min(wanted, stock.left_for(allowance, holder, terms[..done], date))
    invariant every draw in draws {
      draw.units > 0 and terms[..done].any(seen => is_drawn_on(draw, allowance, holder, seen, date))
    }

    // Their lots were drawn on oldest first.
    invariant every at, draw in draws {
      every earlier in draws[..at] { earlier.lot.is_older_than(draw.lot) }
    }

    invariant every lot: Lot {
      is_passed = total < wanted or draws.any(draw => lot.is_older_than(draw.lot))
      if is_passed and terms[..done].any(seen => allowance.is_open_lot(holder, seen, date, lot)) {
        drawn_from(lot, draws) == stock.left_in(lot, date)
      }
    }

    invariant every lot: Lot {
      is_seen = lot.allowance == allowance.name
        and terms[..done].any(seen => seen.subscription == lot.subscription)
      drawn_from(lot, draws) <= if is_seen { stock.unspent_in(lot, date) } else { 0 }
    }

    if total == wanted { break }
    (more, units) = draw_on_term(stock, allowance, holder, term, date, wanted - total)

    // Most holders have one term, whose list needn't be copied.
    if draws.is_empty() { draws = more } else { draws.append(more) }
    total += units
  }

  (draws, total)
}

// Does the same for the lots of one term.
fn draw_on_term(
  stock: Stock,
  allowance: Allowance,
  holder: Holder,
  term: Term,
  date: Date,
  wanted: Units,
) -> (List<Draw>, Units) {
  claim result.0.sum(draw => draw.units) == result.1
  claim result.1 == min(wanted, stock.left_in_term(allowance, holder, term, date))
  claim every at, draw in result.0 {
    is_drawn_on(draw, allowance, holder, term, date)
      and draw.units > 0
      and every earlier in result.0[..at] { earlier.lot.period < draw.lot.period }
  }

  claim every lot: Lot {
    is_passed = result.1 < wanted or result.0.any(draw => lot.period < draw.lot.period)
    if is_passed and allowance.is_open_lot(holder, term, date, lot) {
      drawn_from(lot, result.0) == stock.left_in(lot, date)
    }
  }

  claim every lot: Lot {
    drawn_from(lot, result.0)
      <= if lot.allowance == allowance.name { stock.unspent_in(lot, date) } else { 0 }
  }

  var draws = List<Draw>()
  var total: Units = 0
  periods = allowance.periods_on(term, date)
  for period in periods.start..periods.end {
    invariant draws.sum(draw => draw.units) == total
    invariant total == min(wanted, stock.left_before(period, allowance, holder, term, date))
    invariant every draw in draws { draw.lot.period < period }
    invariant every other: Lot {
      is_passed = (total < wanted and other.period < period)
        or draws.any(draw => other.period < draw.lot.period)
      if is_passed and allowance.is_open_lot(holder, term, date, other) {
        drawn_from(other, draws) == stock.left_in(other, date)
      }
    }

    invariant every other: Lot {
      is_seen = other.allowance == allowance.name and other.period < period
      drawn_from(other, draws) <= if is_seen { stock.unspent_in(other, date) } else { 0 }
    }

    if total == wanted { break }
    lot = allowance.lot(holder, term, period)
    units = min(stock.left_in(lot, date), wanted - total)
    if units > 0 {
      draws.push(Draw { lot, units, lifetime: allowance.lifetime_to_save(term, period) })
    }

    total += units
  }

  (draws, total)
}

// Whether a draw is on one of a term's lots, and keeps that lot's lifetime.
spec fn is_drawn_on(
  draw: Draw,
  allowance: Allowance,
  holder: Holder,
  term: Term,
  date: Date,
) -> Bool {
  allowance.is_open_lot(holder, term, date, draw.lot)
    and draw.lifetime == allowance.lifetime_to_save(term, draw.lot.period)
}

// Whether a portion has some units, and falls under a rule that matches the use.
internal spec fn is_allowed(portion: Portion, rules: [IndexedRule], use: Use) -> Bool {
  portion.quantity > 0 and portion.is_backed() and any rule in rules {
    rule.name == portion.rule
      and rule.draws_on == portion.source
      and matches(rule.as_written(), use)
  }
}
