// On the gate's development build, this many sheets take a theft report past a request's usual
// limits. slow/theft_of_250k_sheets.stet does the same with more.
import ./support/stock

fn main() { stock.rob_shop(100_000) }
