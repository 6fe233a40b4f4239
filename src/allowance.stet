// The daily limit on the records that an account could otherwise add without end.
import server/saved_state { Tx }
import ./access
import ./state { authorship, State }

pub type Kind = handovers | thefts | outages

// Call this after adding the new record. If it fails, the whole change is discarded.
pub fn require_within(state: State, tx: Tx, kind: Kind) {
  today = authorship(tx.user_id, tx.now)
  made_today = match kind {
    :handovers => state.handovers.count_by(it => it.author, today)
    :thefts => state.thefts.count_by(it => it.author, today)
    :outages => state.outages.count_by(it => it.author, today)
  }

  access.require_within_allowance(made_today, tx.role)
}
