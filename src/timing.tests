test parse_rate {
  "30000:1001"             => Rate { frames: 30_000, seconds: 1001 }
  "1:1"                    => Rate { frames: 1, seconds: 1 }
  "025:01"                 => Rate { frames: 25, seconds: 1 }
  "2147483647:2147483647"  => Rate { frames: 2_147_483_647, seconds: 2_147_483_647 }
  "2147483648:1"           => none
  "1:2147483648"           => none
  "18446744073709551641:1" => none
  "0:1"                    => none
  "25:0"                   => none
  "25"                     => none
  "25:"                    => none
  ":1"                     => none
  "25:1:1"                 => none
  "25/1"                   => none
  "29.97:1"                => none
  "+25:1"                  => none
  "-25:-1"                 => none
  "25: 1"                  => none
  ""                       => none
}
