// Which pots are in use. They're numbered from 0, and never run out.

// Pots from `used` on have never held a plant, so only those below it are listed when they empty.
pub type Pots { used: Size = 0, emptied: List<Int> = [] }
  claim every number in @emptied { 0 <= number < @used }

pub fn Pots.new() -> Pots { Pots {} }

pub spec fn Pots.is_in_use(self, number: Int) -> Bool {
  0 <= number < @used and not @emptied.has(number)
}

pub fn Pots.lowest_empty(self) -> Int {
  claim result >= 0 and not @is_in_use(result)
  claim every number in 0..result { @is_in_use(number) }

  @emptied.min() else @used
}

pub fn Pots.fill_lowest(edit self) {
  lowest = @lowest_empty()
  if lowest == @used { @used += 1 } else { @emptied.retain(number => number != lowest) }
}

pub fn Pots.empty(edit self, number: Int) {
  proved require @is_in_use(number)

  @emptied.push(number)
}
