// A slow version of the package, written from the spec. It walks the calendar a day at a time, and
// hands out one unit at a time. It shares only the package's data types.
import allowances { Allowance, Condition, Plan, Reason, Rule, Use }
import time { Date }

// One unit that a use took.
data Token { id: Text, allowance: Text, holder: Text, period: Int, is_rolled_over: Bool }

pub type Model { plan: Plan, tokens: List<Token> = [] }

// `taken` has the rule's name for each unit, and the first day of the period that it came from.
pub data Outcome { taken: List<(Text, Date?)>, passed_over: List<(Text, Reason)> }

pub fn Model.new(plan: Plan) -> Model { Model { plan } }

pub fn Model.reverse(edit self, id: Str) { @tokens.retain(token => token.id != id) }

// The use was refused if fewer units were taken than its quantity.
pub fn Model.record(edit self, use: Use) -> Outcome {
  var outcome = Outcome { taken: [], passed_over: [] }
  for rule in copy @plan.rules {
    if outcome.taken.size == use.quantity { break }
    if @apply(rule, use, edit outcome.taken) is some(reason) {
      outcome.passed_over.push((rule.name, reason))
    }
  }

  if outcome.taken.size < use.quantity { @reverse(use.id) }
  outcome
}

// What a use could take from one allowance, if it wanted all of it and no rule stood in its way.
pub fn Model.balance(self, name: Str, use: Use) -> List<Date?> {
  var trial = copy self, taken = List<(Text, Date?)>()
  rule = Rule { name, draws_on: :allowance(name) }
  _ = trial.apply(rule, Use { ..use, quantity: Int.max_value(), is_indivisible: false }, edit taken)
  taken.map(((_, first_day)) => first_day)
}

fn Model.apply(edit self, rule: Rule, use: Use, edit taken: List<(Text, Date?)>) -> Reason? {
  for condition in rule.when {
    if holds(condition, use) { continue }
    if condition is :account(_) { return :unlisted(use.account) }
    return :unmet(condition)
  }

  for condition in rule.unless {
    if not holds(condition, use) { continue }
    if condition is :account(_) { return :excluded(:account([use.account])) }
    return :excluded(condition)
  }

  :allowance(name) = rule.draws_on else {
    while taken.size < use.quantity { taken.push((rule.name, none)) }
    return none
  }

  allowance = @plan.allowances.first_where(it => it.name == name) else panic("the plan has it")
  if use.date < allowance.first_day { return :not_started(allowance.first_day) }
  if allowance.last_day is some(last) and last < use.date { return :expired(last) }
  holder: Text = match allowance.sharing {
    :per_account => use.account
    :per_group(attribute) => use.attributes.get(attribute) else return :no_group
    :everyone => ""
  }

  if allowance.sharing is :per_group(_) and holder.is_empty() { return :no_group }

  starts = period_starts(allowance, use.date)
  var count = 0
  for period, start in starts {
    age = starts.size - 1 - period
    token = Token { id: use.id, allowance: name, holder, period, is_rolled_over: age > 0 }
    while taken.size < use.quantity and can_take(@tokens, allowance, token, age) {
      @tokens.push(token)
      taken.push((rule.name, start))
      count += 1
    }
  }

  if count == 0 { return :used_up }
  if use.is_indivisible and count < use.quantity {
    @reverse(use.id)
    taken.clear()
    return :too_little(count)
  }

  none
}

fn can_take(tokens: [Token], allowance: Allowance, token: Token, age: Int) -> Bool {
  gone = tokens.filter(other => {
    (other.allowance, other.holder, other.period) == (token.allowance, token.holder, token.period)
  })

  if gone.size == allowance.units { return false }
  if age == 0 { return true }
  rollover = allowance.renewal?.rollover else return false
  if rollover.periods is some(periods) and age > periods { return false }
  rollover.limit != gone.count(other => other.is_rolled_over)
}

// The first day of each period that has begun by a date.
fn period_starts(allowance: Allowance, date: Date) -> List<Date> {
  var starts: List<Date> = [allowance.first_day], elapsed = 0
  renewal = allowance.renewal else return starts
  for today in allowance.first_day.through(date)[1..] {
    wanted_day = allowance.first_day.day
    is_month_end = today.plus_days(1)?.day == 1
    (ticks, length) = match renewal.interval {
      :days(days) => (true, days)
      :months(months) =>
        (today.day == wanted_day or (is_month_end and today.day < wanted_day), months)
    }

    if ticks { elapsed += 1 }
    if elapsed == length {
      starts.push(today)
      elapsed = 0
    }
  }

  starts
}

fn holds(condition: Condition, use: Use) -> Bool {
  week = ["monday", "tuesday", "wednesday", "thursday", "friday", "saturday", "sunday"]
  match condition {
    :kind(kinds) => kinds.any(kind => kind == use.kind)
    :account(accounts) => accounts.any(account => account == use.account)
    :attribute(name, values) => values.any(value => use.attributes.get(name) == value)
    :weekday(days) => days.any(day => day.name == week[use.date.weekday() - 1])
    :on_or_after(date) => not use.date.is_before(date)
    :on_or_before(date) => not use.date.is_after(date)
    :at_least(quantity) => quantity <= use.quantity
    :at_most(quantity) => quantity >= use.quantity
  }
}
