// A use, and the conditions that a rule can put on one.

import json { Json }
import time { Date }

// A count of the smallest unit that the caller cares about, such as seconds, bytes or cents.
pub type Units = Int where it >= 0

pub data Use {
  id: Text,
  account: Text,
  date: Date,
  kind: Text,
  quantity: Units,
  attributes: Map<Text, Text> = Map(),
  is_indivisible: Bool = false,
}

pub type Weekday = monday | tuesday | wednesday | thursday | friday | saturday | sunday

// A condition that holds a list is met by any one of its items. Text is compared exactly.
pub type Condition =
  | kind(List<Text>)
  | account(List<Text>)
  | attribute(name: Text, values: List<Text>)
  | weekday(List<Weekday>)
  | on_or_after(Date)
  | on_or_before(Date)
  | at_least(Units)
  | at_most(Units)

// The limits on quantity look at the whole use, and not at what earlier rules left of it.
pub fn Condition.is_met_by(self, use: Use) -> Bool {
  match self {
    :kind(kinds) => kinds.has(use.kind)
    :account(accounts) => accounts.has(use.account)
    :attribute(name, values) => use.attributes.get(name) is some(value) and values.has(value)
    :weekday(days) => days.any(day => Int(day) + 1 == use.date.weekday())
    :on_or_after(date) => use.date >= date
    :on_or_before(date) => use.date <= date
    :at_least(quantity) => use.quantity >= quantity
    :at_most(quantity) => use.quantity <= quantity
  }
}

pub Condition is Json

pub Condition is Shown {
  fn text(self) -> Text {
    match self {
      :kind(kinds) => "the kind is {either(kinds)}"
      :account(accounts) => "the account is {either(accounts)}"
      :attribute(name, values) => "{name} is {either(values)}"
      :weekday(days) => "the day is {either(days.map(day => "{day.name}"))}"
      :on_or_after(date) => "the date is {date} or later"
      :on_or_before(date) => "the date is {date} or earlier"
      :at_least(quantity) => "the quantity is at least {quantity}"
      :at_most(quantity) => "the quantity is at most {quantity}"
    }
  }
}

fn either(choices: [Text]) -> Text {
  if choices.is_empty() { "in an empty list" } else { choices.join(" or ") }
}
