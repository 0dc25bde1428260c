// How often the radios expect a newcomer.
part of belief

// In the long run radios join as often as they succeed, so the rate is learned by Laplace's rule of
// succession, as (successes + 1) / (slots + 2). Keeping the remainder saves nearly every division.
data Rate { half: HalfRate, remainder: Int, divisor: Int }

type HalfRate = Int where 0 <= it < certain / 2

spec fn Rate.dividend(self) -> Int { @half * @divisor + @remainder }

spec fn Rate.is_reduced(self) -> Bool { 0 <= @remainder < @divisor }

fn Rate.new(slots: Int, successes: Int) -> Rate {
  proved require 0 <= successes <= slots
  claim result.is_reduced()
    and result.divisor == slots + 2
    and result.dividend() == certain / 2 * (successes + 1)

  (dividend, divisor) = (i128(certain / 2) * (successes + 1), slots + 2)
  Rate { half: Int(dividend / divisor), remainder: Int(dividend % divisor), divisor }
}

// Returns whether `half` has changed. A success in the slot has to be in the remainder already.
inline fn Rate.count_slot(edit self) -> Bool {
  proved require @divisor > 0
  claim @is_reduced() and @dividend() == (old self).dividend() and @divisor == old @divisor + 1
  claim @half == @dividend() / @divisor and (result or @half == old @half)

  @remainder -= @half
  @divisor += 1
  if 0 <= @remainder < @divisor { return false }

  @half += @remainder.floor_div(@divisor)
  @remainder = @remainder.floor_mod(@divisor)
  true
}
