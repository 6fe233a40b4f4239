// A theft report at the size that the owner asked for. Run it as huge_shop.stet says.
import /test/large_stock

fn main() { large_stock.rob_shop(250_000) }
