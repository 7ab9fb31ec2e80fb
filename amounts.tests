fn round_up_to(kind: Kind, last: Int) -> Text {
  enough = Integer.from_int(last)
  var listed =
    list_round(kind, Integer.from_int(1), enough).filter(amount => amount.compare(enough) <= 0)
  listed.sort_with((a, b) => a.compare(b) < 0)
  listed
    .map(amount => {
      (unit, count) = kind.in_largest_unit(amount)
      "{count}{unit.suffix.trim()}"
    })
    .join(" ")
}

expect round_up_to(:count, 25_000) == "1 2 5 10 20 25 50 100 200 250 500 1k 2k 2500 5k 10k 20k 25k"
expect round_up_to(:bytes, 2048) == "1B 2B 4B 8B 16B 32B 64B 128B 256B 512B 1KiB 2KiB"

expect round_up_to(:degrees, 9000)
  == "1° 2° 5° 10° 15° 30° 45° 90° 180° 360° 720° 1800° 3600° 7200° 9000°"

test "seconds go by the clock, and then by round counts of days" {
  expect round_up_to(:seconds, 250 * Unit.day.amount)
    == [
      "1ns 2ns 5ns 10ns 20ns 25ns 50ns 100ns 200ns 250ns 500ns",
      "1µs 2µs 5µs 10µs 20µs 25µs 50µs 100µs 200µs 250µs 500µs",
      "1ms 2ms 5ms 10ms 20ms 25ms 50ms 100ms 200ms 250ms 500ms",
      "1s 2s 5s 10s 15s 30s 1min 2min 5min 10min 15min 30min 1h 2h 3h 6h 12h",
      "1d 2d 5d 10d 20d 25d 50d 100d 200d 250d",
    ].join(" ")
}

test "a progression ends with the first amount that's enough" {
  expect [-1, 3, 4, 30, 31].map(enough => progression(3, 10, Integer.from_int(enough)).size)
    == [1, 1, 2, 2, 3]
}
