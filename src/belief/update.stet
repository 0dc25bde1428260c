// One slot's update: Bayes' rule reweighs the cells, a winner leaves and newcomers join.
part of belief

// The weights and their mean after Bayes' rule, and before any radio leaves or joins.
pub type Weighed { weights: Grid, mean: Int }

pub spec fn Weighed.is_of(self, mind: Mind, outcome: Outcome) -> Bool {
  cells_of(@weights) == rescaled(weighed(mind.weights, nearest(mind.estimate()), outcome))
    and is_near(@mean, cells_of(@weights))
}

// This is the first half of `Belief.hear`. A loop can give the processor other work before the
// second, to do while it waits for the rule's sums.
pub inline fn Belief.weigh(self, outcome: Outcome) -> Weighed {
  claim result.is_of(@mind(), outcome)

  var weights = copy @weights
  mean = apply_bayes_rule(edit weights, @acting_cell(), outcome)
  Weighed { weights, mean }
}

pub inline fn Belief.move_on(edit self, likelier: Weighed, outcome: Outcome) {
  proved require likelier.is_of(@mind(), outcome)
  claim @mind() == (old self).mind().after(outcome)

  proof looks_up_chance(@acting_cell(), outcome, 0)
  var mean = likelier.mean
  @weights = likelier.weights
  if outcome is :success {
    one_leaves(edit @weights)
    proof leaves(cells_of(likelier.weights))
    mean -= one_radio
    @rate.remainder += certain / 2
  }

  if @rate.count_slot() { @joining = joining_at(@rate.half) }
  proof bounds_doubt(cells_of(likelier.weights), likelier.mean, outcome is :success, @rate.half)
  let_radios_join(edit @weights, @joining, proof_only(@rate.half))
  @estimate = rounded_mean(@weights, mean + @rate.half / (certain / 2 / one_radio))
}

// Only the weights' ratios matter, so they're rescaled by a shift and not a division. Returns the
// new mean.
inline fn apply_bayes_rule(edit weights: Grid, acting_cell: Cell, outcome: Outcome) -> Int {
  spec exact = weighed(cells_of(old weights), acting_cell, outcome)
  proved require are_settled(cells_of(weights))
  claim cells_of(weights) == rescaled(exact) and is_near(result, cells_of(weights))

  place = likelihood_place(acting_cell, outcome, 0)
  likelihood = likelihoods[place..place + 2 * cells + 1]
  proof bounds_products(cells_of(weights), acting_cell, outcome)

  // A row's even lanes are multiplied apart from its odd ones. The products add up to less than
  // 2^46, and the moments to less than 2^56.
  var products = [[u64(0); lanes / 2]; 8], moments = [[u64(0); lanes / 2]; 8]
  for half in 0..8 {
    invariant has_halves(products, exact, half) and has_halves(moments, times_crowds(exact), half)

    weight = row(k => weights[half / 2][k ^ (half % 2)])
    chances = rows.load(likelihood, lanes * half)
    times_crowd = rows.load(likelihood, lanes * half + 1)
    products[half] = rows.even_products(weight, chances)
    moments[half] = rows.even_products(weight, times_crowd)
    prove every k in 0..8 {
      products[half][k] == exact[cell_in(half, k)]
        and moments[half][k] == exact[cell_in(half, k)] * crowd_of(cell_in(half, k))
    } by {
      looks_up_chance(acting_cell, outcome, cell_in(half, k))
      prove likelihood_place(acting_cell, outcome, cell_in(half, k)) == place + lanes * half + 2 * k
      prove weight[2 * k] == cells_of(weights)[cell_in(half, k)]
    }
  }

  var (total, moment) = total_and_moment(products, moments, proof_only(exact))
  spec whole = boosted(exact)
  proof rescales(exact)
  if total < 1 << 36 {
    boost = 45 - total.bit_width()
    for half in 0..8 {
      invariant every each in 0..8 {
        every k in 0..8 {
          products[each][k]
            == if each < half { whole[cell_in(each, k)] } else { exact[cell_in(each, k)] }
        }
      }

      products[half] = pairs(k => products[half][k] <<% boost)
    }

    (total, moment) = (total << boost, moment << boost)
  }

  // The total becomes 30 bits long.
  prove total == whole.sum() and moment == moment_of(whole) and has_halves(products, whole, 8)
  excess: Excess = total.bit_width() - 30
  for at in 0..4 {
    invariant has_rows(weights, rescaled(exact), at)

    evens = pairs(k => products[2 * at][k] >> excess)
    odds = pairs(k => (products[2 * at + 1][k] <<% (32 - excess)) & 0xffff_ffff_0000_0000)
    weights[at] = rows.unpair(pairs(k => evens[k] | odds[k]))
    prove every k in 0..lanes { weights[at][k] == rescaled(exact)[4 * k + at] } by {
      prove products[2 * at + k % 2][k / 2] == whole[4 * k + at]
      prove products[2 * at][k / 2] >> excess < 1 << 30
        and products[2 * at + 1][k / 2] >> excess < 1 << 30
      packs_pair(products[2 * at][k / 2], products[2 * at + 1][k / 2], excess)
    }
  }

  proof has_cells(weights, rescaled(exact))
  Int(moment / (total / one_radio))
}

type Excess = Int where 0 <= it <= 16

inline fn total_and_moment(
  terms: [Pairs; 8],
  moments: [Pairs; 8],
  exact: ProofOnly<List<Int>>,
) -> (u64, u64) {
  proved require are_weights(exact) and exact.sum() < 1 << 46
  proved require has_halves(terms, exact, 8) and has_halves(moments, times_crowds(exact), 8)
  claim result.0 == exact.sum() and result.1 == moment_of(exact)

  proof bounds_moment(exact, cells)
  proof adds_halves(terms, exact)
  proof adds_halves(moments, times_crowds(exact))
  rows.both_sums(sum_of_eight(terms), sum_of_eight(moments))
}

inline fn sum_of_eight(terms: [Pairs; 8]) -> Pairs {
  claim every k in 0..8 { result[k] == u64.wrap(column(terms, k)) }

  pairs(k => {
    first_four = (terms[0][k] +% terms[1][k]) +% (terms[2][k] +% terms[3][k])
    first_four +% ((terms[4][k] +% terms[5][k]) +% (terms[6][k] +% terms[7][k]))
  })
}

// Means are counted in 4,096ths of a radio.
const one_radio = 1 << 12

// Returns `exact_estimate(weights)`, given the mean from Bayes' rule, corrected for the radios that
// have left and joined since. That's known long before the weights are, so the next slot can begin.
inline fn rounded_mean(weights: Grid, mean: Int) -> Int {
  proved require are_settled(cells_of(weights))
    and is_within_doubt(mean, cells_of(weights))
    and mean >= -one_radio
  claim result == rounded(cells_of(weights))

  // Rounding the mean, the rate and the weights puts it off by less than 4. The shares are rounded
  // down, which loses up to 1.1e-5 of the mean. And nobody can join the last cell's crowd.
  doubt = 6 + (mean >> 16) + (weights[3][lanes - 1] >> 17)
  raised = mean + one_radio / 2
  proof rounds_alike(cells_of(weights), mean, doubt)
  if ((raised + doubt) & (one_radio - 1)) >= 2 * doubt { return raised >> 12 }

  exact_estimate(weights)
}

const crowd_grid = grid(cell => crowds[cell])

inline fn exact_estimate(weights: Grid) -> Int {
  spec exact = cells_of(weights)
  proved require are_settled(exact)
  claim result == rounded(exact)

  var totals = [[u64(0); lanes / 2]; 8], moments = [[u64(0); lanes / 2]; 8]
  for half in 0..8 {
    invariant has_halves(totals, exact, half) and has_halves(moments, times_crowds(exact), half)

    prove every k in 0..8 {
      crowd_grid[half / 2][2 * k + half % 2] == crowd_of(cell_in(half, k))
        and weights[half / 2][2 * k + half % 2] == exact[cell_in(half, k)]
    } by {
      looks_up_cell(half / 2, 2 * k + half % 2)
    }

    totals[half] = pairs(k => weights[half / 2][2 * k + half % 2])
    moments[half] = pairs(k => totals[half][k] *% u64(crowd_grid[half / 2][2 * k + half % 2]))
  }

  (total, moment) = total_and_moment(totals, moments, proof_only(exact))
  Int((moment + total / 2) / total)
}

// Allows for the radios that have joined. A winner that has another message counts as joining
// again. Two tries at half the rate come close to a Poisson number of newcomers.
inline fn let_radios_join(edit weights: Grid, joining: Shares, half_rate: ProofOnly<HalfRate>) {
  spec before = cells_of(old weights)
  proved require before.sum() < 1 << 30 and joining.are_for(half_rate)
  claim cells_of(weights) == some_joined(before, half_rate)

  one_may_join(edit weights, joining, half_rate)
  one_may_join(edit weights, joining, half_rate)
  spec joined = weights
  proof fit_in_lanes(cells_of(weights))

  // No crowd is ever ruled out, or no evidence could bring it back. That lets the belief catch up
  // with a rush in a dozen slots or so.
  for at in 0..4 {
    invariant every each in 0..4 {
      every k in 0..lanes { weights[each][k] == joined[each][k] + Int(each < at) }
    }

    weights[at] = plus(weights[at], [1; lanes])
  }
}

// Each cell's share in 65,536ths, where it lines up with a weight's low half, and with its high
// one.
data Shares { of_low: Grid, of_high: Grid }

// Returns those shares of a row's weights, rounded down. A share has to be less than a half.
inline fn Shares.of(self, at: Size, weights: Row) -> Row {
  plus(rows.high_products(weights, @of_low[at]), rows.dot_products(weights, @of_high[at]))
}

inline fn joining_at(half_rate: HalfRate) -> Shares {
  claim result.are_for(half_rate)

  var shares = Shares { of_low: [[0; lanes]; 4], of_high: [[0; lanes]; 4] }
  for at in 0..4 {
    share = row(k => (shares_up[at][k] *% u32(half_rate)) >> chance_bits)
    prove every k in 0..lanes {
      share[k] == joining_share(4 * k + at, half_rate) < certain / 2
    } by {
      looks_up_cell(at, k)
    }

    shares.of_low[at] = row(k => share[k] <<% 1)
    shares.of_high[at] = row(k => share[k] <<% 17)
  }

  shares
}

// Nothing moves up from the last cell or down from the first, so lanes can wrap around.
inline fn one_may_join(edit weights: Grid, shares: Shares, half_rate: ProofOnly<HalfRate>) {
  spec before = cells_of(old weights)
  spec after = one_joined(before, half_rate)
  proved require before.sum() < 1 << 30 and shares.are_for(half_rate)
  claim cells_of(weights) == after and after.sum() == before.sum()

  proof joins(before, half_rate)
  proof fit_in_lanes(before)
  proof fit_in_lanes(after)
  var moving = [[u32(0); lanes]; 5]
  for at in reverse 0..4 {
    invariant every each in at..4 {
      every k in 0..lanes {
        moving[each + 1][k] == moving_up(before, 4 * k + each, half_rate)
      }
    }

    moving[at + 1] = shares.of(at, weights[at])
    prove every k in 0..lanes {
      moving[at + 1][k] == moving_up(before, 4 * k + at, half_rate)
    } by {
      takes_share(weights[at][k], joining_share(4 * k + at, half_rate))
    }
  }

  moving[0] = row(k => moving[4][(k + lanes - 1) % lanes])
  proof joins_cell(before, cells - 1, half_rate)
  prove every k in 0..lanes { moving[0][k] == moving_up(before, 4 * k - 1, half_rate) }

  for at in 0..4 {
    invariant has_rows(weights, after, at)
      and every later in at..4 { weights[later] == (old weights)[later] }

    weights[at] = plus(minus(weights[at], moving[at + 1]), moving[at])
  }
}

// In 16 bits, a whole share is taken for none, and a half is taken for minus a half of a weight's
// high half. `leaving_bits` picks out what's then missing.
const leaving = Shares {
  of_low: grid(cell => u16.wrap(2 * share_down(cell))),
  of_high: grid(cell => share_down(cell) <<% 17),
}

const leaving_bits = grid(cell => {
  share = share_down(cell)
  if share == certain { 0xffff_ffff } else if share == certain / 2 { 0xffff_0000 } else { 0 }
})

inline fn one_leaves(edit weights: Grid) {
  spec before = cells_of(old weights)
  spec after = one_left(before)
  proved require before.sum() < 1 << 30 and before[0] == 0
  claim cells_of(weights) == after

  proof leaves(before)
  proof fit_in_lanes(after)
  var moving = [[u32(0); lanes]; 5]
  for at in 0..4 {
    invariant every each in 0..at {
      every k in 0..lanes { moving[each][k] == moving_down(before, 4 * k + each) }
    }

    low = rows.high_products(weights[at], leaving.of_low[at])
    mended = row(k => low[k] | (weights[at][k] & leaving_bits[at][k]))
    moving[at] = plus(mended, rows.dot_products(weights[at], leaving.of_high[at]))
    prove every k in 0..lanes { moving[at][k] == moving_down(before, 4 * k + at) } by {
      takes_leaving_share(weights[at][k], at, k)
    }
  }

  moving[4] = row(k => moving[0][(k + 1) % lanes])
  prove every at in 0..4 {
    every k in 0..lanes {
      before[4 * k + at] - moving[at][k] + moving[at + 1][k] == after[4 * k + at]
    }
  }

  for at in 0..4 {
    invariant has_rows(weights, after, at)
      and every later in at..4 { weights[later] == (old weights)[later] }

    weights[at] = plus(minus(weights[at], moving[at]), moving[at + 1])
  }
}
