// Covers each use from the first matching rules that still have allowance.

pub module

must not panic

import ./core/audit
import ./core/balances
import ./core/coverage
import ./core/entries
import ./core/ledger
import ./core/lots
import ./core/plans
import ./core/reasons
import ./core/rules
import ./core/stock
import ./core/subscriptions
import ./core/uses

pub type Units = uses.Units
pub type Use = uses.Use
pub type Condition = uses.Condition
pub type Weekday = uses.Weekday

pub type Allowance = lots.Allowance
pub type Renewal = lots.Renewal
pub type Interval = lots.Interval
pub type Rollover = lots.Rollover
pub type Count = lots.Count
pub type Sharing = lots.Sharing
pub type Joining = lots.Joining
pub type Holder = lots.Holder
pub type Lot = lots.Lot
pub type Lifetime = lots.Lifetime

pub type Plan = plans.Plan
pub type Rule = rules.Rule
pub type Source = rules.Source
pub type PlanError = plans.PlanError

pub type Subscription = subscriptions.Subscription
pub type SubscriptionError = subscriptions.SubscriptionError
pub type CancellationError = subscriptions.CancellationError
pub type ExtensionError = subscriptions.ExtensionError

pub type Coverage = coverage.Coverage
pub type Portion = coverage.Portion
pub type Draw = coverage.Draw
pub type PassedOver = reasons.PassedOver
pub type Reason = reasons.Reason
pub type Uncovered = coverage.Uncovered

pub type Ledger = ledger.Ledger
pub type Entry = entries.Entry
pub type AlreadyRecorded = entries.AlreadyRecorded
pub type ReversalError = entries.ReversalError
pub type Balance = balances.Balance
pub type Remainder = balances.Remainder
pub type Expiry = stock.Expiry
pub type BalanceError = balances.BalanceError
pub type RestoreError = audit.RestoreError
