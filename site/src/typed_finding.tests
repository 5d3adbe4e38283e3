test thousandths {
  " 1.5 "   => 1500
  "1,234.5" => 1234500
  "−.2"     => -200
  "１.５"   => 1500
  "1,5"     => 1500
  "1.500"   => 1500
  "1.234,5" => 1234500
  "1 234,5" => 1234500
  "١٫٥"     => 1500
  "1..5"    => none
  "1.5 m"   => none
  ""        => none
}
