// Names for ESPI's numeric codes. A code that isn't listed is shown as its number, as in uom:999.

pub table unit_name(code: Int) -> Str? {
  0    => "none"
  5    => "A"
  6    => "K"
  23   => "degC"
  27   => "s"
  29   => "V"
  31   => "J"
  33   => "Hz"
  38   => "W"
  39   => "Pa"
  42   => "m3"
  61   => "VA"
  63   => "VAr"
  65   => "cosTheta"
  71   => "VAh"
  72   => "Wh"
  73   => "VArh"
  106  => "Ah"
  119  => "ft3"
  125  => "m3/h"
  128  => "USgal"
  130  => "impgal"
  132  => "Btu"
  133  => "Btu/h"
  134  => "L"
  169  => "therm"
  else => none
}

pub table service_name(code: Int) -> Str? {
  0    => "electricity"
  1    => "gas"
  2    => "water"
  4    => "heat"
  else => none
}

pub table flow_name(code: Int) -> Str? {
  0    => "none"
  1    => "forward"
  4    => "net"
  19   => "reverse"
  20   => "total"
  else => none
}

pub table accumulation_name(code: Int) -> Str? {
  0    => "none"
  1    => "bulkQuantity"
  2    => "continuousCumulative"
  3    => "cumulative"
  4    => "deltaData"
  6    => "indicating"
  9    => "summation"
  12   => "instantaneous"
  else => none
}
