// Outages at a mast with 150,000 passes. Run it as huge_shop.stet says.
import /test/support/mast

fn main() { mast.repay_passes(sheets: 300) }
