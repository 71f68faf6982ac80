// Ties the positions that an Index finds to the filters that chains.stet is written with.
part of lookup

// A filter keeps one item just when one position passes its test.
pub proof fn only_match<T: Exact>(items: [T], passes: fn(T) -> Bool) {
  claim every at in 0..items.size {
    if passes(items[at]) {
      (items.filter(passes).size == 1)
        == every other in 0..items.size { other == at or not passes(items[other]) }
    }
  }

  claim every at in 0..items.size {
    if passes(items[at]) and items.filter(passes).size == 1 {
      identical(items.filter(passes)[0], items[at])
    }
  }
}
