// Why the belief's vector code never wraps, and so gives the ideal belief's weights.
part of belief

spec fn cells_of(grid: Grid) -> List<Int> {
  opaque

  claim are_weights(result)
  claim every cell in 0..cells { result[cell] == grid[cell % 4][cell / 4] }
  claim every at in 0..4 {
    every k in 0..lanes { result[4 * k + at] == grid[at][k] }
  }

  range_list(0, cells).map(cell => grid[cell % 4][cell / 4])
}

spec fn has_rows(grid: Grid, weights: [Int], end: Int) -> Bool {
  weights.size == cells and every at in 0..4 {
    every k in 0..lanes { at >= end or grid[at][k] == weights[4 * k + at] }
  }
}

proof fn has_cells(grid: Grid, weights: [Int]) {
  require has_rows(grid, weights, 4)
  claim cells_of(grid) == weights
}

proof fn fit_in_lanes(weights: [Int]) {
  require are_weights(weights)
  claim every cell in 0..cells { weights[cell] <= weights.sum() }
}

proof fn looks_up_chance(acting_cell: Cell, outcome: Outcome, cell: Cell) {
  spec chance = chance_of(acting_cell, outcome, cell)
  claim 0 <= chance <= certain
    and likelihoods[likelihood_place(acting_cell, outcome, cell) + 1] == chance * crowd_of(cell)
  claim if outcome is :success and cell == 0 { chance == 0 }
  claim if cell == possible_cell(outcome) { chance > 0 }
  claim if acting_cell <= 1 and outcome is not :collision {
    chance == if cell == possible_cell(outcome) { certain } else { 0 }
  }

  prove has_right_chance(likelihoods, acting_cell, outcome, cell)
}

proof fn looks_up_cell(at: Int, k: Int) {
  require 0 <= at < 4 and 0 <= k < lanes
  claim crowd_grid[at][k] == crowd_of(4 * k + at)
    and shares_up[at][k] == share_of_step(4 * k + at) <= certain
}

proof fn bounds_products(weights: [Int], acting_cell: Cell, outcome: Outcome) {
  require are_settled(weights)

  spec products = weighed(weights, acting_cell, outcome)
  claim are_weights(products) and 0 < products.sum() < 1 << 46

  prove every cell in 0..cells { 0 <= products[cell] <= certain * weights[cell] } by {
    looks_up_chance(acting_cell, outcome, cell)
  }

  prove every end in 0..cells + 1 { products[..end].sum() <= certain * weights[..end].sum() }
  looks_up_chance(acting_cell, outcome, possible_cell(outcome))
  prove products[possible_cell(outcome)] > 0
  fit_in_lanes(products)
}

// A row's even lanes make one half, and its odd lanes the next.
spec fn cell_in(half: Int, k: Int) -> Int { 8 * k + 4 * (half % 2) + half / 2 }

spec fn has_halves(terms: [Pairs; 8], values: [Int], end: Int) -> Bool {
  values.size == cells and every half in 0..8 {
    every k in 0..8 { half >= end or terms[half][k] == values[cell_in(half, k)] }
  }
}

spec fn times_crowds(weights: [Int]) -> List<Int> {
  opaque

  claim result.size == cells
  claim every cell in 0..cells { result[cell] == weight_of(weights, cell) * crowd_of(cell) }
  claim result.sum() == moment_of(weights) by {
    prove every end in 0..cells + 1 { result[..end].sum() == moment_before(weights, end) }
  }

  range_list(0, cells).map(cell => weight_of(weights, cell) * crowd_of(cell))
}

spec fn column(terms: [Pairs; 8], k: Int) -> Int {
  if k < 0 or k >= 8 { return 0 }
  terms[0][k]
    + terms[1][k]
    + terms[2][k]
    + terms[3][k]
    + terms[4][k]
    + terms[5][k]
    + terms[6][k]
    + terms[7][k]
}

proof fn adds_column(terms: [Pairs; 8], values: [Int], k: Int) {
  require has_halves(terms, values, 8) and 0 <= k < 8
  claim values[..8 * k + 8].sum() == values[..8 * k].sum() + column(terms, k)

  prove every cell in 0..cells {
    values[..cell + 1].sum() == values[..cell].sum() + values[cell]
  }
}

proof fn adds_halves(terms: [Pairs; 8], values: [Int]) {
  require has_halves(terms, values, 8)
  claim every sums: Pairs {
    if values.sum() <= u64.max_value()
        and (every k in 0..8 { sums[k] == u64.wrap(column(terms, k)) }) {
      sums.sum() == values.sum()
    }
  } by {
    adds_columns(terms, values, sums, 8)
  }
}

proof fn adds_columns(terms: [Pairs; 8], values: [Int], sums: Pairs, end: Int) {
  decreases end
  require has_halves(terms, values, 8) and 0 <= end <= 8,
    every k in 0..8 { sums[k] == u64.wrap(column(terms, k)) }
  claim values[..8 * end].sum() >= 0
  claim if values[..8 * end].sum() <= u64.max_value() {
    sums[..end].sum() == values[..8 * end].sum()
  }

  if end > 0 {
    adds_columns(terms, values, sums, end - 1)
    adds_column(terms, values, end - 1)
  }
}

// Small products are first shifted up, so that their total is 45 bits long.
spec fn boost_for(total: Int) -> Int {
  if total < 1 << 36 { max(45 - u64.wrap(total).bit_width(), 0) } else { 0 }
}

spec fn boosted(products: [Int]) -> List<Int> {
  opaque

  claim result.size == products.size
  claim every cell in 0..products.size {
    result[cell] == products[cell] << boost_for(products.sum())
  }

  products.map(product => product << boost_for(products.sum()))
}

proof fn rescales_one(product: u64, total: u64) {
  require product <= total and 0 < total < 1 << 46

  spec boost = boost_for(total)
  spec excess = u64.wrap(total << boost).bit_width() - 30
  claim product << boost <= total << boost < 1 << 46 and 7 <= excess <= 16
  claim 1 << excess << 29 <= total << boost < 1 << excess << 30
  claim (product << boost) >> excess == rescale(product, total)

  cases total.bit_width()
}

proof fn rescales(products: [Int]) {
  require are_weights(products) and 0 < products.sum() < 1 << 46

  spec whole = boosted(products)
  spec boost = boost_for(products.sum())
  spec excess = u64.wrap(whole.sum()).bit_width() - 30
  claim whole.sum() == products.sum() << boost < 1 << 46
    and moment_of(whole) == moment_of(products) << boost
    and 7 <= excess <= 16
  claim every cell in 0..cells {
    0 <= whole[cell] < 1 << 46 and rescaled(products)[cell] == whole[cell] >> excess < 1 << 30
  }

  claim is_near(moment_of(whole) / (whole.sum() / one_radio), rescaled(products))

  multiplies(products, whole, 1 << boost, cells)
  fit_in_lanes(products)
  rescales_one(0, u64(products.sum()))
  prove every cell in 0..cells {
    0 <= whole[cell] < 1 << 46 and rescaled(products)[cell] == whole[cell] >> excess
  } by {
    rescales_one(u64(products[cell]), u64(products.sum()))
  }

  finds_mean(whole, rescaled(products), 1 << excess)
  fit_in_lanes(rescaled(products))
}

proof fn packs_pair(even: u64, odd: u64, excess: Excess) {
  require even >> excess < 1 << 30 and odd >> excess < 1 << 30

  spec both = (even >> excess) | ((odd <<% (32 - excess)) & 0xffff_ffff_0000_0000)
  claim u32.wrap(both) == even >> excess and u32.wrap(both >> 32) == odd >> excess by bits
}

proof fn rounds_alike(weights: [Int], mean: Int, doubt: Int) {
  require are_settled(weights) and doubt >= 0
  require (mean - doubt) * weights.sum()
    <= one_radio * moment_of(weights)
    < (mean + doubt) * weights.sum()

  spec raised = mean + one_radio / 2
  claim if (raised + doubt) & (one_radio - 1) >= 2 * doubt { raised >> 12 == rounded(weights) }

  unfold rounded(weights)
  bounds_moment(weights, cells)
  (total, nearest_crowd) = (weights.sum(), raised >> 12)
  if (raised + doubt) & (one_radio - 1) >= 2 * doubt {
    prove one_radio * nearest_crowd - one_radio / 2 <= mean - doubt
      and mean + doubt <= one_radio * nearest_crowd + one_radio / 2
    prove (mean + doubt) * total <= (one_radio * nearest_crowd + one_radio / 2) * total
    prove nearest_crowd * total <= moment_of(weights) + total / 2 < nearest_crowd * total + total
  }
}

spec fn Shares.have_rows(self, half_rate: Int, end: Int) -> Bool {
  every at in 0..4 {
    every k in 0..lanes {
      at >= end
        or (@of_low[at][k] == 2 * joining_share(4 * k + at, half_rate)
          and @of_high[at][k] == joining_share(4 * k + at, half_rate) << 17)
    }
  }
}

spec fn Shares.are_for(self, half_rate: Int) -> Bool { @have_rows(half_rate, 4) }

proof fn takes_share(weight: u32, share: Int) {
  require weight < 1 << 30 and 0 <= share < certain / 2

  spec low = rows.high_product(weight, u32(2 * share))
  claim 0 <= low < 65_536
  claim low + rows.dot_product(weight, u32(share << 17)) == weight * share / certain <= weight
}

proof fn takes_leaving_share(weight: u32, at: Int, k: Int) {
  require weight < 1 << 30 and 0 <= at < 4 and 0 <= k < lanes

  spec mended =
    u32.wrap(rows.high_product(weight, leaving.of_low[at][k])) | (weight & leaving_bits[at][k])
  spec share = share_of_step(4 * k + at - 1)
  claim mended +% rows.dot_product(weight, leaving.of_high[at][k]) == weight * share / certain

  prove leaving.of_low[at][k] == u16.wrap(2 * share)
    and leaving.of_high[at][k] == u32.wrap(share << 17)
  prove leaving_bits[at][k]
    == if share == certain { 0xffff_ffff } else if share == certain / 2 { 0xffff_0000 } else { 0 }
  prove share == certain or 0 <= share <= certain / 2
  if share < certain / 2 { takes_share(weight, share) }
  if share == certain / 2 { takes_half(weight) }
}

proof fn takes_half(weight: u32) {
  require weight < 1 << 30
  claim (u32.wrap(rows.high_product(weight, 0x8000)) | (weight & 0xffff_0000))
      +% rows.dot_product(weight, 0x8000_0000)
    == weight / 2
}
