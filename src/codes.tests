// Lists every code that has a name.
fn listing(name_of: fn(Int) -> Str?) -> Text {
  var pairs = List<Text>()
  for code in -1..=1000 {
    if name_of(code) is some(name) { pairs.push("{code}={name}") }
  }

  pairs.join(" ")
}

test "each code has its name in ESPI" {
  expect listing(unit_name)
    == "0=none 5=A 6=K 23=degC 27=s 29=V 31=J 33=Hz 38=W 39=Pa 42=m3 61=VA 63=VAr 65=cosTheta "
      + "71=VAh 72=Wh 73=VArh 106=Ah 119=ft3 125=m3/h 128=USgal 130=impgal 132=Btu 133=Btu/h "
      + "134=L 169=therm"
  expect listing(service_name) == "0=electricity 1=gas 2=water 4=heat"
  expect listing(flow_name) == "0=none 1=forward 4=net 19=reverse 20=total"
  expect listing(accumulation_name)
    == "0=none 1=bulkQuantity 2=continuousCumulative 3=cumulative 4=deltaData 6=indicating "
      + "9=summation 12=instantaneous"
}

// Measures are compared by name, so readings of two codes that shared one could pass as repeats.
test "no two codes share a name" {
  pairs = each(listing(unit_name), listing(flow_name), listing(accumulation_name)).split(' ').list()
  expect Set.of(pairs.map(pair => "{pair.cut('=').1 else ""}")).size == pairs.size
}
