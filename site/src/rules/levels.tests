test "a dead band follows the levels" {
  band = Levels { low: -1000, high: 3000 }.dead_band(BandSetting { bottom: 10, top: 75 })
  expect band == DeadBand { bottom: -600, top: 2000 }
}
