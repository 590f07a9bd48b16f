// General helpers, which know nothing of baseball.

pub fn has_no_repeats<T: Equal>(items: [T]) -> Bool {
  every i in 0..items.size {
    every j in 0..i { items[i] != items[j] }
  }
}

pub spec fn one_if(condition: Bool) -> Int {
  if condition { 1 } else { 0 }
}
