// Subscriptions, and an index of them by holder.

import json { Json }
import time { Date }
import ./lots { Allowance, Holder, Term }

pub data Subscription {
  id: Text,
  allowance: Text,
  holder: Holder,
  first_day: Date,
  last_day: Date? = none,
}

pub Subscription is Json

// The first of these that applies is the one that's given.
pub type SubscriptionError =
  | id_taken
  | unknown_allowance(allowance: Text)
  | not_by_subscription(allowance: Text)
  | wrong_holder(allowance: Text)
  | starts_outside_allowance(allowance: Text)
  | ends_before_it_starts
  | overlaps(subscription: Text)

pub SubscriptionError is Shown {
  fn text(self) -> Text {
    match self {
      :id_taken => "the subscription's id is taken"
      :unknown_allowance(name) => "the plan has no allowance named {name}"
      :not_by_subscription(name) => "the allowance {name} isn't by subscription"
      :wrong_holder(name) => "the allowance {name} belongs to another kind of holder"
      :starts_outside_allowance(name) =>
        "the allowance {name} doesn't run on the subscription's first day"
      :ends_before_it_starts => "the subscription has its last day before its first"
      :overlaps(id) => "the subscription overlaps {id}"
    }
  }
}

pub type CancellationError =
  | unknown_subscription(id: Text)
  // Cancelling can't make a subscription longer.
  | ends_sooner(last_day: Date)
  // The ids of the unreversed uses that drew on the subscription after that day, in the ledger's
  // order.
  | used_later(uses: List<Text>)

pub CancellationError is Shown {
  fn text(self) -> Text {
    match self {
      :unknown_subscription(id) => "no subscription has the id {id}"
      :ends_sooner(last_day) => "the subscription already ends on {last_day}"
      :used_later(uses) => "later uses drew on the subscription: {uses.join(", ")}"
    }
  }
}

// The first of these that applies is the one that's given.
pub type ExtensionError =
  | unknown_subscription(id: Text)
  // Extending can't make a subscription shorter, or give a last day to one that has none.
  | ends_later(last_day: Date)
  | never_ends
  // The holder has this other subscription to the same renewing allowance, and would get a period
  // from both.
  | overlaps(subscription: Text)

pub ExtensionError is Shown {
  fn text(self) -> Text {
    match self {
      :unknown_subscription(id) => "no subscription has the id {id}"
      :ends_later(last_day) => "the subscription already runs until {last_day}"
      :never_ends => "the subscription already runs with no last day"
      :overlaps(id) => "the subscription would overlap {id}"
    }
  }
}

// Whether it was cancelled to before its first day. Then it gives nothing and overlaps nothing.
pub fn Subscription.is_void(self) -> Bool { @last_day is some(last) and last < @first_day }

internal fn Subscription.term(self) -> Term {
  Term { subscription: @id, first_day: @first_day, last_day: @last_day }
}

internal spec fn Subscription.runs_on(self, date: Date) -> Bool {
  @first_day <= date and if @last_day is some(last) { date <= last }
}

// Whether an allowance takes subscriptions from this holder, starting on this day.
internal spec fn Subscription.suits(self, allowance: Allowance) -> Bool {
  allowance.by_subscription is not none
    and allowance.can_be_held_by(@holder)
    and @first_day >= allowance.first_day
    and if allowance.last_day is some(last) { @first_day <= last }
}

// Whether two subscriptions would give one holder a renewing allowance twice over on some day.
internal spec fn Subscription.clashes_with(
  self,
  other: Subscription,
  allowance: Allowance,
) -> Bool {
  @allowance == other.allowance and @holder == other.holder and any date: Date {
    allowance.is_counted(@term(), date) and allowance.is_counted(other.term(), date)
  }
}

// `terms` is by the allowance's name and the holder, in the order that packs are spent.
internal type Roster {
  internal readonly by_id: Map<Text, Subscription>,
  terms: Map<(Text, Holder), List<Term>>,
}
  claim every id, subscription in @by_id {
    subscription.id == id
      and @terms.get((subscription.allowance, subscription.holder)) is some(terms)
      and terms.has(subscription.term())
  }

  claim every (name, holder), terms in @terms {
    are_in_order(terms) and every term in terms { has_term(@by_id, name, holder, term) }
  }

internal fn Roster.new() -> Roster {
  claim result.by_id.is_empty()

  Roster { by_id: Map(), terms: Map() }
}

internal fn Roster.terms_of(self, name: Str, holder: Holder) -> [Term] {
  claim are_in_order(result)
  claim every term: Term { result.has(term) == has_term(@by_id, name, holder, term) }

  @terms.get((name, holder)) else return []
}

internal fn Roster.add(edit self, subscription: Subscription) {
  proved require not @by_id.has(subscription.id)
  claim @by_id.values() == (old @by_id).values() + [subscription]
  claim every id: Text {
    @by_id.get(id) == if id == subscription.id { some(subscription) } else { (old @by_id).get(id) }
  }

  term = subscription.term()
  edit terms = @terms.get_or_insert((subscription.allowance, subscription.holder), [])
  terms.insert(terms.partition_point(other => other.precedes(term)), term)
  @by_id[subscription.id] = subscription
}

internal fn Roster.set_last_day(edit self, id: Str, last_day: Date?) {
  proved require @by_id.has(id)
  claim never panics
  claim is_given_last_day(old @by_id, @by_id, id, last_day)
  claim @has_same_holders(old self)

  edit subscription = @by_id.get(id) else panic("the id is known")
  edit terms = @terms.get((subscription.allowance, subscription.holder))
    else panic("each subscription has a term")
  term = subscription.term()
  at = terms.partition_point(other => other.precedes(term))
  prove terms[at] == term
  spec before = terms
  terms[at].last_day = last_day
  subscription.last_day = last_day
  prove terms[at] == subscription.term()
  prove every i, other in before { i == at or terms[i] == other }
  prove every other: Term {
    if before.has(other) and other != term { terms.has(other) }
  }

  prove terms.has(subscription.term())
}

// Whether two rosters have indexed the same holders, in the same order.
internal spec fn Roster.has_same_holders(self, other: Roster) -> Bool {
  @terms.keys() == other.terms.keys()
}

// Whether one subscription was given a last day, and nothing else changed.
internal spec fn is_given_last_day(
  before: Map<Text, Subscription>,
  after: Map<Text, Subscription>,
  id: Str,
  last_day: Date?,
) -> Bool {
  before.get(id) is some(subscription)
    and after.get(id) == Subscription { ..subscription, last_day }
    and after.keys() == before.keys()
    and every other: Text { other == id or after.get(other) == before.get(other) }
}

// Whether a term is that of one of a holder's subscriptions to an allowance.
internal spec fn has_term(
  by_id: Map<Text, Subscription>,
  name: Str,
  holder: Holder,
  term: Term,
) -> Bool {
  term.subscription is some(id)
    and by_id.get(id) is some(subscription)
    and subscription.allowance == name
    and subscription.holder == holder
    and subscription.first_day == term.first_day
    and subscription.last_day == term.last_day
}

internal spec fn are_in_order(terms: [Term]) -> Bool {
  every j in 0..terms.size {
    every i in 0..j { terms[i].precedes(terms[j]) }
  }
}

// Whether cancelling could have made this of an earlier subscription, if it changed at all.
internal spec fn Subscription.is_cut_from(self, earlier: Subscription) -> Bool {
  self == Subscription { ..earlier, last_day: @last_day }
    and if earlier.last_day is some(was) { @last_day is some(last) and last <= was }
}

internal proof fn shorter_ones_clash_less(
  one: Subscription,
  other: Subscription,
  one_cut: Subscription,
  other_cut: Subscription,
  allowance: Allowance,
) {
  require one_cut.is_cut_from(one) and other_cut.is_cut_from(other)
  claim if one_cut.clashes_with(other_cut, allowance) { one.clashes_with(other, allowance) }

  // Neither counts on a day that it didn't before.
  prove every date: Date {
    if allowance.is_counted(one_cut.term(), date) { allowance.is_counted(one.term(), date) }
  }

  prove every date: Date {
    if allowance.is_counted(other_cut.term(), date) { allowance.is_counted(other.term(), date) }
  }
}

// The index holds nothing that the subscriptions don't, apart from the order of its holders.
internal proof fn same_roster(one: Roster, other: Roster) {
  require one.by_id.keys() == other.by_id.keys() and one.has_same_holders(other)
  require every id: Text { one.by_id.get(id) == other.by_id.get(id) }
  claim identical(one, other)

  maps_go_by_entries()
  prove identical(one.by_id.entry_list(), other.by_id.entry_list())
  prove every key, terms in one.terms { other.terms.get(key) == terms } by {
    prove other.terms.has(key)
    other_terms = other.terms_of(key.0, key.1)
    prove terms == one.terms_of(key.0, key.1)
    prove every term in terms { other_terms.has(term) }
    prove every term in other_terms { terms.has(term) }
    same_members_sorted(terms, other_terms, (a, b) => a.precedes(b))
  }

  prove identical(one.terms.entry_list(), other.terms.entry_list())
}
