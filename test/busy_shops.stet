// Two shops sell 50,000 vouchers each. slow/shops_of_100k_sales.stet does the same with more.
import ./support/shops

fn main() { shops.sell_and_bill(sheets: 100) }
