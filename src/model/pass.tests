// A plain model of one pass, which is written from SPEC.md's words and lives through each second in
// turn. The tests in this folder compare the register with it.

// Everything comes in twos, so that steps often meet.
pub type Choice = Int where 0 <= it <= 1
pub type Pause = Int where 0 <= it <= 70
pub type Age = Int where 0 <= it <= 150

pub data Tick { time: Int, mast: Int, is_repaid: Bool = false }

pub data ModelPass {
  left: Int = 60,
  device_and_mast: (Int, Int)? = none,
  ticks: List<Tick> = [],
  entries: Int = 0,
}

// Returns whether the entry is accepted.
pub fn ModelPass.enter(edit self, device: Int, mast: Int) -> Bool {
  is_running = @device_and_mast is not none
  if @left == 0 or (is_running and @entries >= 5_000) { return false }
  @device_and_mast = (device, mast)
  @entries += 1
  true
}

pub fn ModelPass.tick(edit self, time: Int) {
  (_, mast) = @device_and_mast else return
  @ticks.push(Tick { time, mast })
  @left -= 1
  if @left == 0 { @device_and_mast = none }
}

pub fn ModelPass.repay(edit self, mast: Int, from: Int, until: Int) -> Int {
  var repaid = 0
  for edit tick in @ticks {
    if tick.mast == mast and from <= tick.time < until and not tick.is_repaid {
      tick.is_repaid = true
      repaid += 1
    }
  }

  @left += repaid
  repaid
}
