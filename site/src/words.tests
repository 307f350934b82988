test countdown {
  30s       => "0:30"
  29.6s     => "0:30"
  29.4s     => "0:29"
  140s      => "2:20"
  3_599s    => "59:59"
  1h        => "1:00:00"
  24h + 20s => "24:00:20"
  -3s       => "0:00"
}
