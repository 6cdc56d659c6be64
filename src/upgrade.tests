import ./climate { Rain }
import ./samples_file { DbPerKm }

const no_change = Upgrade {
  name: "",
  cost: 1,
  eband_margin_db: none,
  fallback_margin_db: none,
  fallback_share: none,
  fallback_ghz: none,
  legs_km: none,
}

// In 20 dB/km, this hop loses 80 dB at 80 GHz, 17.83 dB at 18 GHz and 7.62 dB at 11 GHz. Its share
// takes another 9 dB from the fallback.
fn seconds_with(upgrade: Upgrade, rain_micros: Int = 60_000_000) -> Seconds {
  rains = [Rain { depth: DbPerKm(20), yearly: rain_micros }]
  link = Link { length: 4, fallback_ghz: 18, surviving_share: 0.5 }
  upgrade.seconds_at(Site { rains, link, margins: Margins { eband: 30, fallback: 18 } })
}

test "an upgrade changes what it sets, and leaves the rest" {
  expect seconds_with(no_change) == 60
  expect seconds_with(Upgrade { ..no_change, eband_margin_db: 80 }) == 0
  expect seconds_with(Upgrade { ..no_change, eband_margin_db: 79.99 }) == 60
  expect seconds_with(Upgrade { ..no_change, fallback_margin_db: 27 }) == 0
  expect seconds_with(Upgrade { ..no_change, fallback_margin_db: 26 }) == 60
  expect seconds_with(Upgrade { ..no_change, fallback_share: 0.2 }) == 0
  expect seconds_with(Upgrade { ..no_change, fallback_ghz: 11, fallback_margin_db: 17 }) == 0
  expect seconds_with(Upgrade { ..no_change, fallback_ghz: 11, fallback_margin_db: 16 }) == 60
}

test "each leg is a hop of its own, with the upgraded margins" {
  expect seconds_with(Upgrade { ..no_change, legs_km: [2, 2] }) == 0
  expect seconds_with(Upgrade { ..no_change, legs_km: [1, 3] }) == 60
  expect seconds_with(Upgrade { ..no_change, legs_km: [3, 1, 3] }) == 120
  expect seconds_with(Upgrade { ..no_change, legs_km: [3, 1, 3], eband_margin_db: 60 }) == 0
}

test "legs are rounded one by one, and add up to a year at most" {
  relay = Upgrade { ..no_change, legs_km: [4, 4, 4] }
  expect seconds_with(relay, 4000) == 0
  expect seconds_with(relay, 5000) == 0.03
  expect seconds_with(relay, 20_000_000_000_000) == 31_536_000
}
