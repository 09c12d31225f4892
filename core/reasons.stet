// Why a rule was passed over, and how much of its conditions a customer may be told.

import time { Date }
import ./uses { Condition, Units, Use }

// Customers read these, so none holds an account other than the use's own, or more than ten kinds
// or values.
pub type Reason =
  // The first of the rule's `when` conditions that the use doesn't meet, if it can be quoted.
  | unmet(Condition)
  // That condition is a list of accounts, and the use's account isn't on it.
  | unlisted(account: Text)
  // That condition is a list of more than ten kinds, and the use's kind isn't on it.
  | unlisted_kind(kind: Text)
  // That condition is a list of more than ten values, and the use has another, or has none.
  | unlisted_value(attribute: Text, value: Text)
  | no_attribute(attribute: Text)
  // The first of the rule's `unless` conditions that the use meets. A list of accounts, or of more
  // than ten kinds or values, is cut down to the use's own.
  | excluded(Condition)
  | not_started(first_day: Date)
  | expired(last_day: Date)
  // The allowance is shared by groups, and the attribute that names one is missing or empty.
  | no_group
  // The allowance is by subscription, and the use's holder has none on its date.
  | no_subscription
  | used_up
  // The use is indivisible, and is more than the allowance has left.
  | too_little(left: Units)

pub data PassedOver { rule: Text, reason: Reason }

pub Reason is Shown {
  fn text(self) -> Text {
    match self {
      :unmet(condition) => "it only applies if {condition}"
      :unlisted(account) => "the account {account} isn't on its list"
      :unlisted_kind(kind) => "the kind {kind} isn't on its list"
      :unlisted_value(attribute, value) => "{attribute} {value} isn't on its list"
      :no_attribute(attribute) => "the use has no {attribute}"
      :excluded(condition) => "it doesn't apply if {condition}"
      :not_started(first_day) => "its allowance starts on {first_day}"
      :expired(last_day) => "its allowance ended on {last_day}"
      :no_group => "its allowance is shared by groups, and the use names none"
      :no_subscription => "it needs a subscription on that date"
      :used_up => "its allowance is used up"
      :too_little(left) => "its allowance has only {left} left, and the use can't be split"
    }
  }
}

pub PassedOver is Shown {
  fn text(self) -> Text { "passed over {@rule}: {@reason}" }
}

// A longer list of kinds or values wouldn't fit on a bill.
const most_quoted = 10

// The lists that a reason mustn't quote. It holds the use's own item instead.
type Unquotable = accounts | kinds | values(attribute: Str)

// Returns none if a condition can be quoted whole. Items count as written, even if they repeat.
fn unquotable(condition: Condition) -> Unquotable? {
  match condition {
    :account(_) => :accounts
    :kind(kinds) if kinds.size > most_quoted => :kinds
    :attribute(name, values) if values.size > most_quoted => :values(name)
    else => none
  }
}

// Returns the reason for a `when` condition that a use doesn't meet.
internal fn why_unmet(condition: Condition, use: Use) -> Reason {
  list = unquotable(condition) else return :unmet(condition)
  match list {
    :accounts => :unlisted(use.account)
    :kinds => :unlisted_kind(use.kind)
    :values(name) => :unlisted_value(name, use.attributes.get(name) else return :no_attribute(name))
  }
}

// Returns the reason for an `unless` condition that a use meets.
internal fn why_excluded(condition: Condition, use: Use) -> Reason {
  proved require condition.is_met_by(use)

  list = unquotable(condition) else return :excluded(condition)
  :excluded(match list {
    :accounts => :account([use.account])
    :kinds => :kind([use.kind])
    :values(name) =>
      :attribute(name, [use.attributes.get(name) else panic("the use has a listed value")])
  })
}
