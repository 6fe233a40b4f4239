// A theft report at the size that the owner asked for. Run it as huge_shop.stet says.
import /test/support/stock

fn main() { stock.rob_shop(250_000) }
