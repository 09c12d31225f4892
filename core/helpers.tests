import time { Date }
import ./coverage { Coverage }

pub fn day(text: Str) -> Date { Date.read(text) else panic("a test has a bad date") }

pub fn split(coverage: Coverage) -> Text {
  coverage.portions.map(portion => "{portion.rule}={portion.quantity}").join(" ")
}
