// What claims use to say how many times a code appears.

pub spec fn once_if(appears: Bool) -> Int {
  if appears { 1 } else { 0 }
}
