test parse_id {
  "1"                       => 1
  "999999999"               => 999_999_999
  "1000000000"              => none
  "99999999999999999999999" => none
  "0"                       => none
  "01"                      => none
  "+1"                      => none
  "-1"                      => none
  "1_0"                     => none
  "1 "                      => none
  ""                        => none
}

test parse_seq {
  "0"                   => 0
  "00"                  => none
  "999999999999999999"  => 999_999_999_999_999_999
  "1000000000000000000" => none
  "9999999999999999999" => none
}

test parse_number {
  "bio-1"             => "BIO-1"
  "B-01"              => "B-01"
  "7--"               => "7--"
  "ABCDEFGHIJKLMNOP"  => "ABCDEFGHIJKLMNOP"
  "ABCDEFGHIJKLMNOPQ" => none
  "-"                 => none
  "-A"                => none
  "A_1"               => none
  "é"                 => none
  ""                  => none
}

test "a title is kept exactly" {
  title = each(" ", " Late  entry ", "-", "\u{80}\u{feff}", "é".repeat(100))
  expect parse_title(title) == title
}

test "a title has 1 to 200 bytes, and no control characters" {
  expect parse_title(each("", "é".repeat(100) + "x", "a\tb", "a\r", "\u{0}", "\u{1f}", "\u{7f}"))
    is none
}
