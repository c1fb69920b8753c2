// This is too slow for the gate. Run it with
// `stet build slow/booked_hours.stet -o tmp/slow && tmp/slow`.
import ../test/long { expect_cheapest, six_parts }
import ../tests/samples { rising_hours }

fn main() {
  expect_cheapest(
    "6 items with one booked",
    :processor(60s),
    six_parts(76_179),
    rising_hours(),
    1_689_454,
  )
}
