const policy = Policy { allowance_ms: 2, window_ms: 30 }

const charges = [
  Charge { ticket: 1, ended: 10_000, cost: 500 },
  Charge { ticket: 2, ended: 5000, cost: 1200 },
]

test "each attempt's cost comes back a window after it ended" {
  expect policy.unspent(charges, 34_999) == 300
  expect policy.unspent(charges, 35_000) == 1500
  expect policy.unspent(charges, 40_000) == 2000
}

test "maintenance that overspent leaves nothing, but no debt" {
  overspent = [Charge { ticket: 1, ended: 0, cost: 1 << 53 }]
  expect policy.unspent(overspent, 0) == 0
  expect policy.unspent(overspent, 30_000) == 2000
}

test "charges from before a reboot don't count" { expect policy.unspent(charges, 100) == 2000 }
