test kilometres {
  0         => "0.0"
  49        => "0.0"
  50        => "0.1"
  49_150    => "49.2"
  49_249    => "49.2"
  49_250    => "49.3"
  999_950   => "1,000.0"
  1_234_567 => "1,234.6"
}
