import time { Date }

pub fn day(text: Str) -> Date { Date.read(text) else panic("a test has a bad date") }
