fn default_drift(elapsed: Duration) -> Int { Limits.new(Settings {}, elapsed).drift }

test default_drift {
  0s                        => 0
  1us                       => 1
  1s                        => 4_000
  1m                        => 240_000
  Duration.from_ms(1 << 62) => 1_000_000_000
}
