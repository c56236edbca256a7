test parse_depth {
  "0in"        => 0
  "5ft"        => 60_000
  "63in"       => 63_000
  "5ft3in"     => 63_000
  "5ft3.25in"  => 63_250
  "5ft3-1/4in" => 63_250
  "5ft7/8in"   => 60_875
  "1000ft"     => 12_000_000
  "1000ft1in"  => none
  "5ft12in"    => none
  "5ft3"       => none
  "5"          => none
  "5.5ft"      => none
  "-1in"       => none
  "in"         => none
  "5ft31/4in"  => none
  "1/0in"      => none
  "1/3in"      => none
  "3.0625in"   => none
}

test parse_volume {
  "160"                  => 160
  "160.5"                => 160.5
  ".05"                  => 0.05
  "1000000"              => 1_000_000
  "1000000.01"           => none
  "1.005"                => none
  "-1"                   => none
  "1e2"                  => none
  "1.2.3"                => none
  "."                    => none
  "99999999999999999999" => none
}

test parse_price {
  "0"         => 0
  "69.1275"   => 69.1275
  "1000"      => 1000
  "1000.0001" => none
  "69.12755"  => none
  "-1"        => none
  "$70"       => none
}

expect depth_text(63_250) == "5ft3.25in"
expect depth_text(130_000) == "10ft10in"

test "a depth reads back as it's shown" (depth: Depth) {
  expect parse_depth(depth_text(depth)) == depth
}

test "a time reads back as it's shown" (at: Time) { expect Time.parse("{at}") == at }

test "a time needs a real date, an hour and a minute" {
  expect Time.parse("1970-01-02T01:30") == Time { minutes: 1530 }
  expect Time.parse(each("2027-01-05", "2027-02-30T07:00", "2027-01-05T24:00")) is none
  expect Time.parse("2027-01-05T07:00:30") is none
}

test parse_hours {
  "24"   => 1440
  "7.5"  => 450
  "0.33" => 20
  "7:30" => none
  "-1"   => none
}
