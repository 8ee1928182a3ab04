test parse_answer {
  "GROUND 1", "GROUND 1 CLOSED\n"                => "CLOSED"
  "GROUND 1", "GROUND 1 CLOSED\r\n"              => "CLOSED"
  "GROUND 1", "GROUND 1 CLOSED"                  => none
  "GROUND 1", "GROUND 12 CLOSED\n"               => none
  "GROUND 1", "SELECT 1 OK\n"                    => none
  "GROUND 1", "GROUND 1 CLOSED\nGROUND 1 OPEN\n" => none
  "GROUND 1", "\n"                               => none
}

test parse_ground {
  "CLOSED" => :closed
  "OPEN"   => :open
  "OK"     => none
  ""       => none
}

test parse_reading {
  "12.345"               => :milliohms(12.345)
  "7"                    => :milliohms(7)
  "OPEN"                 => :open_circuit
  "-0.001"               => none
  "12.3456"              => none
  "NaN"                  => none
  "99999999999999999999" => none
}
