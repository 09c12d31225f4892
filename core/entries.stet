// A use as a ledger keeps it, and why recording or reversing one may be refused.

import json { Json }
import time { Date }
import ./coverage { Portion, adds_up, taken_from }
import ./entitlements { Entitlements }
import ./lots { Lot }
import ./uses { Use }

pub data Entry { use: Use, portions: List<Portion>, is_reversed: Bool = false }
pub Entry is Json

pub data AlreadyRecorded { id: Text }
pub type ReversalError = not_recorded(id: Text) | already_reversed(id: Text)

pub AlreadyRecorded is Shown {
  fn text(self) -> Text { "the use {@id} has already been recorded" }
}

pub ReversalError is Shown {
  fn text(self) -> Text {
    match self {
      :not_recorded(id) => "the use {id} hasn't been recorded"
      :already_reversed(id) => "the use {id} has already been reversed"
    }
  }
}

internal spec fn Entry.holds(self, lot: Lot) -> Int {
  if @is_reversed { 0 } else { taken_from(lot, @portions) }
}

internal spec fn Entry.holds_rolled_over(self, lot: Lot) -> Int {
  if lot.has_rolled_over_by(@use.date) { @holds(lot) } else { 0 }
}

internal spec fn Entry.draws_on(self, subscription: Str) -> Bool {
  @portions.any(portion => portion.draws_on(subscription))
}

// Whether each subscription that an entry still has units from is its own, and runs on its date.
internal spec fn Entry.is_subscribed(self, entitlements: Entitlements) -> Bool {
  @is_reversed or every portion in @portions {
    every draw in portion.draws {
      if draw.lot.subscription is some(id) {
        entitlements.subscription(id) is some(subscription)
          and subscription.runs_on(@use.date)
          and entitlements.allowance(subscription.allowance) is some(allowance)
          and allowance.is_own(subscription.holder, @use)
      }
    }
  }
}

// The ids of the uses that stand in the way of ending a subscription on a day.
internal spec fn outlasting(entries: [Entry], id: Str, day: Date) -> [Text] {
  entries
    .filter(entry => not entry.is_reversed and entry.use.date > day and entry.draws_on(id))
    .map(entry => entry.use.id)
}

// Whether an entry could stand by itself under a plan.
internal spec fn Entry.is_sound(self, entitlements: Entitlements) -> Bool {
  adds_up(@use, @portions)
    and @is_subscribed(entitlements)
    and every portion in @portions { portion.may_have_been_drawn(entitlements, @use) }
}

// Whether some entries could stand together under a plan.
internal spec fn are_sound(entitlements: Entitlements, entries: [Entry]) -> Bool {
  entries.all_distinct(entry => entry.use.id)
    and (every entry in entries { entry.is_sound(entitlements) })
    and every lot: Lot {
      entries.sum(entry => entry.holds(lot)) <= lot.units
        and entries.sum(entry => entry.holds_rolled_over(lot)) <= lot.rollover_limit
    }
}

internal proof fn first_are_sound(entitlements: Entitlements, entries: [Entry], count: Int) {
  require 0 <= count <= entries.size
  claim if are_sound(entitlements, entries) { are_sound(entitlements, entries[..count]) }
}
