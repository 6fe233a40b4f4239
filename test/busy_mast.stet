// On the gate's development build, this many passes take an outage's repayment past a request's
// usual limits. slow/outage_of_150k_passes.stet does the same with more.
import ./support/mast

fn main() { mast.repay_passes(sheets: 160) }
