// Rules about several calls. This file is only here for its proofs.

import ./ledger { Ledger }
import ./lots { Lot }
import ./uses { Use }

// Recording a use gives the answer that was previewed, and is refused if the preview was.
internal fn preview_then_record(edit ledger: Ledger, use: Use) -> Bool {
  claim result

  previewed = some(ledger.preview(use)) catch _ { none }
  recorded = some(ledger.record(use)) catch _ { none }
  previewed == recorded
}

// A use that was just recorded can be reversed, and then every lot is as it was.
internal fn record_then_reverse(edit ledger: Ledger, use: Use) {
  claim succeeds
  claim every lot: Lot { ledger.spent_from(lot) == (old ledger).spent_from(lot) }

  _ = ledger.record(use) catch _ { return }
  _ = ledger.reverse(use.id)
}
