// A shortcut for the belief while the channel is calm.
part of belief

// Radios that expect a crowd of 0 or 1 always send. If they then hear no collision, Bayes' rule
// leaves just one cell with any weight, and newcomers can only spread that over the first three. So
// while that calm lasts, this takes the belief's place. Every other weight is 1.
pub type Calm { weights: [u32; 3], rate: Rate }

pub spec fn Calm.mind(self) -> Mind {
  Mind {
    weights: first_three(@weights[0], @weights[1], @weights[2], 1),
    dividend: @rate.dividend(),
    divisor: @rate.divisor,
  }
}

// This is true once it has heard a slot.
pub spec fn Calm.is_settled(self) -> Bool {
  total = @weights[0] + @weights[1] + @weights[2] + (cells - 3)
  @rate.is_reduced()
    and are_settled(@mind().weights)
    and @mind().weights.sum() == total
    and 5 * @weights[0] > total
    and 2 * (@weights[1] + 2 * @weights[2] + other_crowds) < 3 * total
}

pub inline fn Belief.always_sends(self) -> Bool { @estimate <= 1 }

// Returns the belief after a slot that was empty or a success.
pub inline fn Belief.calm_after(self, is_success: Bool) -> Calm {
  require @always_sends()
  claim result.is_settled() and result.mind() == @mind().after(calm_outcome(is_success))

  var calm = Calm { weights: [@weights[0][0], @weights[1][0], 1], rate: @rate }
  calm.hear(is_success, proof_only(@mind()))
  calm
}

// `mind` is the belief that this stands for, which only has to have the same first two weights.
pub inline fn Calm.hear(edit self, is_success: Bool, mind: ProofOnly<Mind>) {
  proved require @begins(mind)
  claim @is_settled() and @mind() == mind.after(calm_outcome(is_success))

  @rate.remainder += certain / 2 * Int(is_success)
  _ = @rate.count_slot()

  likely = u64(if is_success { @weights[1] } else { @weights[0] })
  sure = Int((likely <<% likely.leading_zeros()) >> 34)
  proof is_sure(likely)
  proof stays_calm(mind, is_success, sure, @rate.half)
  first_joins = (sure * @rate.half) >> chance_bits
  second_joins = ((sure - first_joins) * @rate.half) >> chance_bits
  both_join = (first_joins * @rate.half) >> chance_bits
  @weights[0] = u32(sure - first_joins - second_joins + 1)
  @weights[1] = u32(first_joins - both_join + second_joins + 1)
  @weights[2] = u32(both_join + 1)
}

inline fn Calm.total(self) -> Int { Int(@weights[0]) + @weights[1] + @weights[2] + (cells - 3) }

const other_crowds = crowds[3..].sum(crowd => Int(crowd))

// Fewer than one radio joins in a slot on average, so this is 0 or 1.
pub inline fn Calm.estimate(self) -> Int {
  proved require @is_settled()
  claim result == @mind().estimate()

  proof @has_estimate()
  Int(2 * (@weights[1] + 2 * Int(@weights[2]) + other_crowds) >= @total())
}

// A crowd of none always has a quarter of the weight, so it's always likely.
pub inline fn Calm.finds_likely(self, is_one: Bool) -> Bool {
  proved require @is_settled()
  claim result == @mind().finds_likely(Int(is_one))

  (not is_one) | (20 * (@total() - @weights[0]) > @total())
}

pub inline fn Calm.belief(self) -> Belief {
  proved require @is_settled()
  claim result.mind() == @mind()

  var weights = [[u32(1); lanes]; 4]
  for at in 0..3 {
    invariant has_rows(weights, @mind().weights, at) and every k in 0..lanes { weights[3][k] == 1 }

    weights[at] = row(k => if k == 0 { @weights[at] } else { 1 })
  }

  Belief { weights, rate: @rate, joining: joining_at(@rate.half), estimate: @estimate() }
}
