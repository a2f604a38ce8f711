// The allowance of reader waiting, which belongs to the folder and not to any one administrator.
import json { Json }
import ./records { Charge }
import ./times { Micros }

pub const longest_setting_ms = 365 * 24 * 3600 * 1000
pub type SettingMs = Int where 1 <= it <= longest_setting_ms

// What an attempt cost counts against the allowance until the window after its end has passed.
pub data Policy { allowance_ms: SettingMs = 2000, window_ms: SettingMs = 30_000 }

pub Policy is Json { is_saved = true }

pub fn Policy.allowance(self) -> Micros { @allowance_ms * 1000 }
pub fn Policy.window(self) -> Micros { @window_ms * 1000 }

// A charge that seems to be in the future is from before the machine last started.
pub fn Policy.counts(self, charge: Charge, now: Micros) -> Bool {
  charge.ended <= now < charge.ended + @window()
}

pub spec fn recent_cost(policy: Policy, charges: [Charge], now: Int) -> Int {
  charges.sum(charge => if 0 <= now - charge.ended < policy.window_ms * 1000 {
    charge.cost
  } else {
    0
  })
}

// What's left for the next attempt, whoever makes it.
pub fn Policy.unspent(self, charges: [Charge], now: Micros) -> Micros {
  claim result == max(@allowance_ms * 1000 - recent_cost(self, charges, now), 0)

  // Nobody gets to spend again what any recent attempt has spent.
  claim every charge in charges {
    if result > 0 and 0 <= now - charge.ended < @window_ms * 1000 {
      charge.cost + result <= @allowance_ms * 1000
    }
  }

  spent = charges.sum(charge => if @counts(charge, now) { charge.cost } else { 0 })
  max(@allowance() - spent, 0)
}
