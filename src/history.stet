// What events say, read straight from them. Only claims use these, to tie what the ledger keeps to
// what it was told.
import ./event { Event }

// The downloads that the event refunds for this promise.
pub spec fn refunded_by(event: Event, promise: Str) -> Int {
  if event is :refunded(refund) and refund.promise == promise { refund.downloads } else { 0 }
}

pub spec fn waived_by(event: Event, promise: Str) -> Int {
  if event is :waived(waiver) and waiver.promise == promise { waiver.downloads } else { 0 }
}
