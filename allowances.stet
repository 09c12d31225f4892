// Covers each use from the first matching rules that still have allowance.

pub module

must only panic explicitly

import ./core/uses

pub type Units = uses.Units
pub type Use = uses.Use
pub type Condition = uses.Condition
pub type Weekday = uses.Weekday
