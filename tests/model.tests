// A slow version of the package, written from the spec. It walks the calendar a day at a time, and
// hands out one unit at a time. It shares only the package's data types.
import allowances {
  Allowance, CancellationError, Condition, ExtensionError, Holder, Plan, Reason, Rule, Subscription,
  SubscriptionError, Use,
}
import time { Date }

// One unit that a use took.
data Token {
  id: Text,
  allowance: Text,
  holder: Holder,
  subscription: Text?,
  period: Int,
  date: Date,
  is_rolled_over: Bool,
}

// One period's units, and how many periods have begun since.
data Pile { subscription: Text?, period: Int, first_day: Date, units: Int, age: Int }

pub type Model {
  plan: Plan,
  tokens: List<Token> = [],
  pub readonly subscriptions: List<Subscription> = [],
}

// The rule that a unit fell under, and the first day and subscription of the lot that it came from.
pub data Unit { rule: Text, first_day: Date? = none, subscription: Text? = none }

pub data Outcome { taken: List<Unit>, passed_over: List<(Text, Reason)> }

pub fn Model.new(plan: Plan) -> Model { Model { plan } }

pub fn Model.reverse(edit self, id: Str) { @tokens.retain(token => token.id != id) }

pub fn Model.subscribe(edit self, wanted: Subscription) -> SubscriptionError? {
  if @subscriptions.any(other => other.id == wanted.id) { return :id_taken }
  name = wanted.allowance
  allowance =
    @plan.allowances.first_where(it => it.name == name) else return :unknown_allowance(name)
  if allowance.by_subscription is none { return :not_by_subscription(name) }
  is_right_holder = match wanted.holder {
    :account(_) => allowance.sharing is :per_account
    :group(group) => allowance.sharing is :per_group(_) and group != ""
    :everyone => allowance.sharing is :everyone
  }

  if not is_right_holder { return :wrong_holder(name) }
  if not is_between(wanted.first_day, allowance.first_day, allowance.last_day) {
    return :starts_outside_allowance(name)
  }

  if not is_between(wanted.first_day, wanted.first_day, wanted.last_day) {
    return :ends_before_it_starts
  }

  if @in_the_way_of(wanted) is some(other) { return :overlaps(other) }
  @subscriptions.push(wanted)
  none
}

fn Model.in_the_way_of(self, wanted: Subscription) -> Text? {
  name = wanted.allowance
  allowance = @plan.allowances.first_where(it => it.name == name) else panic("the plan has it")
  for other in @held_by(name, wanted.holder).filter(it => it.id != wanted.id) {
    for date in [wanted.first_day, other.first_day] {
      if counts_on(allowance, other, date) and counts_on(allowance, wanted, date) {
        return other.id
      }
    }
  }

  none
}

pub fn Model.cancel(edit self, id: Str, last_day: Date) -> CancellationError? {
  edit subscription =
    @subscriptions.first_where(it => it.id == id) else return :unknown_subscription(id)
  if subscription.last_day is some(last) and last_day > last { return :ends_sooner(last) }
  var uses = List<Text>()
  for token in @tokens {
    if token.subscription == id and token.date > last_day { uses.push_unique(token.id) }
  }

  if not uses.is_empty() { return :used_later(uses) }
  subscription.last_day = last_day
  none
}

pub fn Model.extend(edit self, id: Str, last_day: Date?) -> ExtensionError? {
  at = @subscriptions.find_where(it => it.id == id) else return :unknown_subscription(id)
  present = @subscriptions[at]
  if last_day == present.last_day { return none }
  last = present.last_day else return :never_ends
  if last_day?.is_before(last) == true { return :ends_later(last) }
  wanted = Subscription { ..present, last_day }
  if @in_the_way_of(wanted) is some(other) { return :overlaps(other) }
  @subscriptions[at] = wanted
  none
}

// The use was refused if fewer units were taken than its quantity.
pub fn Model.record(edit self, use: Use) -> Outcome {
  var outcome = Outcome { taken: [], passed_over: [] }
  for rule in copy @plan.rules {
    if outcome.taken.size == use.quantity { break }
    if @apply(rule, use, edit outcome.taken) is some(reason) {
      outcome.passed_over.push((rule.name, reason))
    }
  }

  if outcome.taken.size < use.quantity { @reverse(use.id) }
  outcome
}

// What a use could take from one allowance, if it wanted all of it and no rule stood in its way.
pub fn Model.balance(self, name: Str, use: Use) -> List<Unit> {
  var trial = copy self, taken = List<Unit>()
  rule = Rule { name, draws_on: :allowance(name) }
  _ = trial.apply(rule, Use { ..use, quantity: Int.max_value(), is_indivisible: false }, edit taken)
  taken
}

fn Model.apply(edit self, rule: Rule, use: Use, edit taken: List<Unit>) -> Reason? {
  for condition in rule.when {
    if holds(condition, use) { continue }
    if condition is :account(_) { return :unlisted(use.account) }
    if not is_long(condition) { return :unmet(condition) }
    :attribute(name, _) = condition else return :unlisted_kind(use.kind)
    if not use.attributes.has(name) { return :no_attribute(name) }
    return :unlisted_value(name, use.attributes[name])
  }

  for condition in rule.unless {
    if not holds(condition, use) { continue }
    if condition is :account(_) { return :excluded(:account([use.account])) }
    if not is_long(condition) { return :excluded(condition) }
    :attribute(name, _) = condition else return :excluded(:kind([use.kind]))
    return :excluded(:attribute(name, [use.attributes[name]]))
  }

  :allowance(name) = rule.draws_on else {
    while taken.size < use.quantity { taken.push(Unit { rule: rule.name }) }
    return none
  }

  allowance = @plan.allowances.first_where(it => it.name == name) else panic("the plan has it")
  if use.date < allowance.first_day { return :not_started(allowance.first_day) }
  if allowance.last_day is some(last) and last < use.date { return :expired(last) }
  holder: Holder = match allowance.sharing {
    :per_account => :account(use.account)
    :per_group(attribute) => :group(use.attributes.get(attribute) else return :no_group)
    :everyone => :everyone
  }

  if holder == :group("") { return :no_group }

  piles = @piles(allowance, holder, use.date)
  if piles.is_empty() { return :no_subscription }
  var count = 0
  for pile in piles {
    token = Token {
      id: use.id,
      allowance: name,
      holder,
      subscription: pile.subscription,
      period: pile.period,
      date: use.date,
      is_rolled_over: pile.age > 0,
    }

    while taken.size < use.quantity and can_take(@tokens, allowance, token, pile) {
      @tokens.push(token)
      taken.push(Unit {
        rule: rule.name,
        first_day: pile.first_day,
        subscription: pile.subscription,
      })

      count += 1
    }
  }

  if count == 0 { return :used_up }
  if use.is_indivisible and count < use.quantity {
    @reverse(use.id)
    taken.clear()
    return :too_little(count)
  }

  none
}

fn Model.held_by(self, name: Str, holder: Holder) -> List<Subscription> {
  @subscriptions
    .filter(it => it.allowance == name and it.holder == holder)
    .sorted_by(it => (it.first_day, it.id[..]))
}

// All that a holder has been given by a date, apart from under subscriptions that have ended.
fn Model.piles(self, allowance: Allowance, holder: Holder, date: Date) -> List<Pile> {
  if allowance.by_subscription is none {
    return piles_since(allowance, none, allowance.first_day, date)
  }

  @held_by(allowance.name, holder)
    .filter(it => is_between(date, it.first_day, it.last_day))
    .flat_map(it => piles_since(as_seen_by(it, allowance), it.id, it.first_day, date))
}

fn piles_since(allowance: Allowance, subscription: Text?, joined: Date, date: Date) -> List<Pile> {
  starts = period_starts(allowance, date)
  var piles = List<Pile>()
  for period in starts.count(start => start <= joined) - 1..starts.size {
    var pile = Pile {
      subscription,
      period,
      first_day: starts[period],
      units: allowance.units,
      age: starts.size - 1 - period,
    }

    if pile.first_day < joined {
      // No sample has a period of more than two months.
      horizon = joined.plus_days(62) else panic("it's in the calendar")
      next = period_starts(allowance, horizon)[period + 1]
      days = pile.first_day.through(next).filter(day => day != next)
      pile.units = allowance.units * days.count(day => day >= joined) / days.size
      pile.first_day = joined
    }

    piles.push(pile)
  }

  piles
}

// A pack, or an allowance on own dates, might as well have begun with the subscription.
fn as_seen_by(subscription: Subscription, allowance: Allowance) -> Allowance {
  if allowance.by_subscription == :prorated and allowance.renewal is not none { return allowance }
  Allowance { ..allowance, first_day: subscription.first_day }
}

// Whether a subscription keeps its holder from having another on a date.
fn counts_on(allowance: Allowance, subscription: Subscription, date: Date) -> Bool {
  if allowance.renewal is none or date < subscription.first_day { return false }
  last = subscription.last_day else return true
  own = as_seen_by(subscription, allowance)
  last >= subscription.first_day and period_starts(own, date).all(start => start <= last)
}

fn is_between(date: Date, first_day: Date, last_day: Date?) -> Bool {
  first_day <= date and date <= (last_day else date)
}

fn can_take(tokens: [Token], allowance: Allowance, token: Token, pile: Pile) -> Bool {
  gone = tokens.filter(other => {
    (other.allowance, other.holder, other.period) == (token.allowance, token.holder, token.period)
      and other.subscription == token.subscription
  })

  if gone.size == pile.units { return false }
  if pile.age == 0 { return true }
  rollover = allowance.renewal?.rollover else return false
  if rollover.periods is some(periods) and pile.age > periods { return false }
  rollover.limit != gone.count(other => other.is_rolled_over)
}

// The first day of each period that has begun by a date.
fn period_starts(allowance: Allowance, date: Date) -> List<Date> {
  var starts: List<Date> = [allowance.first_day], elapsed = 0
  renewal = allowance.renewal else return starts
  for today in allowance.first_day.through(date)[1..] {
    wanted_day = allowance.first_day.day
    is_month_end = today.plus_days(1)?.day == 1
    (ticks, length) = match renewal.interval {
      :days(days) => (true, days)
      :months(months) =>
        (today.day == wanted_day or (is_month_end and today.day < wanted_day), months)
    }

    if ticks { elapsed += 1 }
    if elapsed == length {
      starts.push(today)
      elapsed = 0
    }
  }

  starts
}

fn is_long(condition: Condition) -> Bool {
  condition is :kind(items) | :attribute(_, items) and items.size >= 11
}

fn holds(condition: Condition, use: Use) -> Bool {
  week = ["monday", "tuesday", "wednesday", "thursday", "friday", "saturday", "sunday"]
  match condition {
    :kind(kinds) => kinds.any(kind => kind == use.kind)
    :account(accounts) => accounts.any(account => account == use.account)
    :attribute(name, values) => values.any(value => use.attributes.get(name) == value)
    :weekday(days) => days.any(day => day.name == week[use.date.weekday() - 1])
    :on_or_after(date) => not use.date.is_before(date)
    :on_or_before(date) => not use.date.is_after(date)
    :at_least(quantity) => quantity <= use.quantity
    :at_most(quantity) => quantity >= use.quantity
  }
}
