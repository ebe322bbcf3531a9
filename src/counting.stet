// Lets a claim count something that may or may not be so. Nothing here is compiled.

pub spec fn one_if(condition: Bool) -> Int {
  if condition { 1 } else { 0 }
}
