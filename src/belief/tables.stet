// The crowds, odds and chances that a belief looks up.
part of belief

// The crowd that each cell stands for: 0 to 18 one by one, and then steps of about a tenth.
const crowds: [u32; cells] = crowd_sizes()

// The nearest cell to each crowd.
const nearest_cells: List<u8> = List.filled_by(crowds[cells - 1] + 1, crowd => nearest_cell(crowd))

// The smallest and largest crowds that are nearest to each cell.
const spans: Spans = List.filled_by(cells, cell => span_of(cell))

type Spans = List<Range> where are_spans(it)

// Chances are counted in 32,768ths.
const chance_bits = 15
const certain = 1 << chance_bits

type Chance = u16 where it <= certain

// For each cell that the radios may act on, and each outcome, the outcome's chance in each crowd.
// Each chance is followed by its product with the crowd, and `likelihood_place` gives the order.
const likelihoods: Likelihoods = all_likelihoods()
const likelihoods_size = 3 * cells * 2 * cells + 1  // One is spare, for the last row's load.

// When a radio joins or leaves, this share of a cell's weight moves to the next cell up or down.
// The wider the step, the less moves, so that the mean changes by one radio.
const shares_up = step_shares(1)
const shares_down = step_shares(-1)

// What a slot has to look up about a crowd, whether that's the estimate or the truth.
data Lookup {
  limit: u32,  // the highest flip that comes up, if the radios expect this crowd
  cell: u8 where it < cells,
  row: u8 where it < 4,
  lane: u8 where it < lanes,
} where limit == coins.limit(odds_at(cell)) and row == cell % 4 and lane == cell / 4

const by_crowd = all_lookups()

// Within an outcome's table, each row's even lanes come before its odd ones.
inline fn likelihood_place(acting_cell: Cell, outcome: Outcome, cell: Cell) -> Size {
  (at, lane) = (cell % 4, cell / 4)
  (3 * acting_cell + Int(outcome)) * 2 * cells + (2 * at + lane % 2) * lanes + lane / 2 * 2
}

// The rest builds the tables, when the program is compiled.

fn grid(value: fn(Cell) -> u32) -> Grid {
  var made = [[u32(0); lanes]; 4]
  for cell in 0..cells { made[cell % 4][cell / 4] = value(cell) }
  made
}

fn crowd_sizes() -> [u32; cells] {
  var sizes = [u32(0); cells]
  for cell in 1..cells { sizes[cell] = sizes[cell - 1] + max(sizes[cell - 1] / 9, 1) }
  sizes
}

fn nearest_cell(crowd: Int) -> u8 {
  u8(crowds.find_min_by(size => (Int(size) - crowd).abs()) else panic("there are cells"))
}

fn span_of(cell: Cell) -> Range {
  Range {
    low: nearest_cells.partition_point(other => other < cell),
    high: nearest_cells.partition_point(other => other <= cell) - 1,
  }
}

// They're in order, and each crowd is in its own cell's. This is checked as they're built.
fn are_spans(ranges: [Range]) -> Bool {
  ranges.size == cells
    and (every cell in 0..cells {
      0 <= ranges[cell].low <= ranges[cell].high <= largest_crowd
        and by_crowd[ranges[cell].low].cell == cell
    })
    and (every later in 0..cells {
      every cell in 0..later { ranges[cell].high < ranges[later].low }
    })
    and every crowd in 0..largest_crowd + 1 {
      ranges[by_crowd[crowd].cell].low <= crowd <= ranges[by_crowd[crowd].cell].high
    }
}

fn all_lookups() -> [Lookup; largest_crowd + 1] {
  var all = [Lookup { limit: coins.limit(1), cell: 0, row: 0, lane: 0 }; largest_crowd + 1]
  for crowd, cell in nearest_cells {
    all[crowd] = Lookup { limit: coins.limit(odds_at(cell)), cell, row: cell % 4, lane: cell / 4 }
  }

  all
}

fn all_likelihoods() -> [u32; likelihoods_size] {
  var all = [u32(0); likelihoods_size]
  for acting_cell in 0..cells {
    for outcome, chances in likelihoods_at(acting_cell) {
      for cell, chance in chances {
        place = likelihood_place(acting_cell, Outcome.all[outcome], cell)
        (all[place], all[place + 1]) = (chance, chance * crowds[cell])
      }
    }
  }

  all
}

// The proofs rely on this much of the table, which is checked as it's built.
type Likelihoods = [u32; likelihoods_size]
  where every acting_cell in 0..cells {
    every cell in 0..cells {
      has_right_chance(it, acting_cell, :empty, cell)
        and has_right_chance(it, acting_cell, :success, cell)
        and has_right_chance(it, acting_cell, :collision, cell)
    }
  }

fn has_right_chance(
  all: [u32; likelihoods_size],
  acting_cell: Cell,
  outcome: Outcome,
  cell: Cell,
) -> Bool {
  place = likelihood_place(acting_cell, outcome, cell)
  chance = Int(all[place])
  is_possible = cell == possible_cell(outcome)
  always_sends = odds_at(acting_cell) == 1
  chance <= certain
    and all[place + 1] == chance * crowds[cell]
    and (chance > 0 or not is_possible)
    and (chance == 0 or cell > 0 or outcome is :empty)
    and (outcome is :collision or not always_sends or chance == certain * Int(is_possible))
}

// A crowd in which an outcome can happen, at any odds.
table possible_cell(outcome: Outcome) -> Cell {
  :empty     => 0
  :success   => 1
  :collision => cells - 1
}

fn likelihoods_at(acting_cell: Cell) -> [[Chance; cells]; 3] {
  sends = 1.0 / F64(odds_at(acting_cell))
  var chances = [[Chance(0); cells]; 3]
  for cell, size in crowds {
    crowd = Int(size)
    empty = (1.0 - sends).powi(crowd)
    success = if crowd == 0 { 0.0 } else { F64(crowd) * sends * (1.0 - sends).powi(crowd - 1) }
    chances[Int(Outcome.empty)][cell] = to_chance(empty)
    chances[Int(Outcome.success)][cell] = to_chance(success)
    chances[Int(Outcome.collision)][cell] = to_chance(1.0 - empty - success)
  }

  chances
}

fn to_chance(probability: F64) -> Chance {
  Chance((probability * F64(certain)).round().to_int(0, certain) else panic("it's from 0 to 1"))
}

fn step_shares(direction: Int) -> Grid {
  grid(cell => {
    neighbor = crowds.get(cell + direction) else return 0
    u32(certain / (Int(neighbor) - crowds[cell]).abs())
  })
}

fn share_down(cell: Cell) -> u32 { shares_down[cell % 4][cell / 4] }
