// Which pots are in use. They're numbered from 0, and never run out.

// Pots from `used` on have never held a plant, so only those below it are listed when they empty.
pub type Pots { used: Size = 0, emptied: List<Int> = [] }
  claim every number in @emptied { 0 <= number < @used }

pub fn Pots.new() -> Pots { Pots {} }

pub spec fn Pots.is_in_use(self, number: Int) -> Bool {
  0 <= number < @used and not @emptied.has(number)
}

// Returns the lowest-numbered empty pot, which is then in use.
pub fn Pots.take_lowest(edit self) -> Int {
  claim result >= 0 and not (old self).is_in_use(result)
  claim every number in 0..result { (old self).is_in_use(number) }
  claim every number: Int {
    @is_in_use(number) == (number == result or (old self).is_in_use(number))
  }

  lowest = @emptied.min() else @used
  if lowest == @used { @used += 1 } else { @emptied.retain(number => number != lowest) }
  lowest
}

pub fn Pots.empty(edit self, number: Int) {
  proved require @is_in_use(number)

  @emptied.push(number)
}
