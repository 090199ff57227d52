test side_with {
  "R", "R", "V + 1"           => "V + 1"
  "S + 8", "R", "V + 1"       => "S + 8"
  "60 − R", "R", "V + 1"      => "60 − (V + 1)"
  "60 − R", "R", "3V"         => "60 − 3V"
  "12R − 16", "R", "V − 1"    => "12(V − 1) − 16"
  "6R − 6", "R", "8"          => "6 × 8 − 6"
  "2R + C", "R", "5C/8"       => "2 × 5C/8 + C"
  "8 − 2R", "R", "(7 − 3D)/4" => "8 − 2((7 − 3D)/4)"
  "(3R − 7)/4", "R", "9"      => "(3 × 9 − 7)/4"
}
