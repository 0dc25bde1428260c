// The plain version of the race: every method plays each slot in turn, on one core.
// Each message is kept with the slot in which it arrived, which says whether it's scored.
import random
import ../channel { Outcome, Radio }
import ../coins { Odds }
import ../entrant { Carryover, Sample }
import ../rule { Guess }
import ../traffic { Pattern }
import ./belief as plain_belief { Belief }
import ./traffic as plain_traffic { Traffic }

// A tree's groups are a stack, with the one whose turn it is last.
type Rule = fixed(Odds) | tree(List<List<Radio>>) | bayes(Belief)

pub type Entrant {
  rule: Rule,
  waiting: List<Radio> = [],
  warm_up: Int,
  messages: List<Deque<Int>>,  // each radio's, oldest first
  pub readonly queues: List<Int>,
  pub readonly samples: List<Sample> = [],
  pub readonly carryover: Carryover = Carryover {},

  // These leave out the warm-up.
  pub readonly arrived: Int = 0,
  pub readonly delivered: Int = 0,
  pub readonly backlog: Int = 0,
  pub readonly slots_waited: i128 = 0,
  pub readonly radios_off: i128 = 0,
  pub readonly slots_in_range: Int = 0,
}

// Returns how a fixed chance, tree splitting and the Bayesian rule did, in that order.
pub fn run(
  pattern: Pattern,
  retry: Odds,
  seed: Int,
  slots: Int,
  sampled: [Int],
  warm_up: Int = 0,
) -> List<Entrant> {
  rules: List<Rule> = [:fixed(retry), :tree([]), :bayes(Belief.new())]
  messages = List.filled(pattern.radios, Deque<Int>())
  queues = List.filled(pattern.radios, 0)
  var entrants = rules.map(rule => Entrant { rule, warm_up, messages, queues })
  var traffic = Traffic.new(pattern, random.stream(seed, 0)), coin_rng = random.stream(seed, 1)
  var arrivals = List<Radio>()
  for slot in 0..slots {
    traffic.next(edit arrivals)
    key = u32.wrap(coin_rng.next())
    is_sampled = sampled.has(slot)
    for edit entrant in entrants {
      sample = entrant.play_slot(slot, arrivals, key)
      if is_sampled { entrant.samples.push(sample) }
    }
  }

  for edit entrant in entrants { entrant.score_backlog(slots) }
  entrants
}

fn Entrant.score_backlog(edit self, end: Int) {
  for queue in @messages {
    for arrival in queue {
      if arrival < @warm_up { continue }
      @backlog += 1
      @slots_waited += end - arrival
    }
  }
}

pub fn comes_up(key: u32, radio: Radio, one_in: Odds) -> Bool {
  var bits = key +% u32(radio) *% 0x9e37_79b9
  bits = (bits ^ (bits >> 16)) *% 0x7feb_352d
  bits = (bits ^ (bits >> 15)) *% 0x846c_a68b
  (bits ^ (bits >> 16)) <= u32.max_value() / one_in
}

fn Entrant.play_slot(edit self, slot: Int, arrivals: [Radio], key: u32) -> Sample {
  if slot == @warm_up { @carryover.queued = @messages.sum(queue => queue.size) }
  for radio in arrivals {
    if @queues[radio] == 0 { @waiting.push(radio) }
    @queues[radio] += 1
    @messages[radio].push_back(slot)
    @arrived += Int(slot >= @warm_up)
  }

  truth = @waiting.size
  guess = @rule.guess()
  senders = @rule.senders(@waiting, key)
  if senders is [radio] {
    @queues[radio] -= 1
    arrival = @messages[radio].pop_front() else panic("a sender has a message")
    if arrival >= @warm_up {
      @delivered += 1
      @slots_waited += slot - arrival
    } else if slot >= @warm_up {
      @carryover.delivered += 1
    }

    if @queues[radio] == 0 { @waiting.retain(other => other != radio) }
  }

  outcome = Outcome.all[min(senders.size, 2)]
  @rule.hear(outcome, senders, key)

  if slot >= @warm_up and guess is some(made) {
    @radios_off += (made.estimate - truth).abs()
    @slots_in_range += Int(made.range is some(range) and range.low <= truth <= range.high)
  }

  Sample { slot, truth, guess, outcome }
}

fn Rule.guess(self) -> Guess? {
  match self {
    :fixed(one_in) => Guess { estimate: one_in }
    :tree(_) => none
    :bayes(belief) => Guess { estimate: belief.estimate, range: belief.likely_range() }
  }
}

fn Rule.senders(edit self, waiting: [Radio], key: u32) -> List<Radio> {
  match edit self {
    :fixed(one_in) => waiting.filter(radio => comes_up(key, radio, one_in))
    :tree(groups) => groups.pop() else copy waiting
    :bayes(belief) => waiting.filter(radio => comes_up(key, radio, belief.one_in()))
  }
}

fn Rule.hear(edit self, outcome: Outcome, senders: [Radio], key: u32) {
  match edit self {
    :fixed(_) => {}
    :tree(groups) => if outcome is :collision {
      groups.push(senders.filter(radio => not comes_up(key, radio, 2)))
      groups.push(senders.filter(radio => comes_up(key, radio, 2)))
    }
    :bayes(belief) => belief.hear(outcome)
  }
}
