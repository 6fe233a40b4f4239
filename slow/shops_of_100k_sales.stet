// Two shops sell 100,000 vouchers each. Run it as huge_shop.stet says.
import /test/support/shops

fn main() { shops.sell_and_bill(sheets: 200) }
