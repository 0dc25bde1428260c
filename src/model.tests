// Lone radios, each of which keeps its own state. A radio is given nothing but its own coin and the
// public outcome, so a race that always agrees with them can't be peeking.
import random
import ./belief { Belief }
import ./channel { Outcome, Radio }
import ./coins { Coins, Odds }
import ./entrant { Entrant }
import ./plain/traffic as plain
import ./rule
import ./traffic { Block, Load, Pattern, Percent, Traffic }

// All that one radio remembers, under each method.
type Memory = fixed(Odds) | tree(Place) | bayes(Belief)

// A radio's own count of the groups in the round, and of those ahead of it if it's taking part.
data Place { groups: Int = 0, ahead: Int? = none }

data LoneRadio { number: Radio, queue: Int = 0, memory: Memory }

fn LoneRadio.sends(edit self, coins: Coins) -> Bool {
  match edit @memory {
    :fixed(one_in) => @queue > 0 and coins.comes_up(@number, one_in)
    :bayes(belief) => @queue > 0 and coins.comes_up(@number, belief.one_in())
    :tree(place) => {
      if place.groups == 0 {
        place = Place { groups: 1, ahead: if @queue > 0 { 0 } else { none } }
      }

      place.ahead == 0
    }
  }
}

fn LoneRadio.hear(edit self, has_sent: Bool, outcome: Outcome, coins: Coins) {
  if has_sent and outcome is :success { @queue -= 1 }
  match edit @memory {
    :fixed(_) => {}
    :bayes(belief) => belief.hear(outcome)
    :tree(place) => {
      change = if outcome is :collision { 1 } else { -1 }
      place.groups += change
      place.ahead = if not has_sent {
        place.ahead.map(groups => groups + change)
      } else if outcome is :collision {
        if coins.comes_up(@number, 2) { 0 } else { 1 }
      } else {
        none
      }
    }
  }
}

fn play_slot(edit radios: List<LoneRadio>, arrivals: [Radio], coins: Coins) {
  for radio in arrivals { radios[radio].queue += 1 }

  var sent = List<Bool>()
  for edit radio in radios { sent.push(radio.sends(coins)) }
  outcome: Outcome = match sent.count(has_sent => has_sent) {
    0 => :empty
    1 => :success
    else => :collision
  }

  for at, edit radio in radios { radio.hear(sent[at], outcome, coins) }
}

fn compare(pattern: Pattern, retry: Odds, seed: Int, slots: Int, block_slots: Int) {
  rules = rule.all(retry)
  memories: List<Memory> = [:fixed(retry), :tree(Place {}), :bayes(Belief.new())]
  var entrants = rules.map(rule => Entrant.new(rule, pattern.radios))
  var crowds = memories.map(memory => {
    List.filled_by(pattern.radios, number => LoneRadio { number: Radio(number), memory })
  })

  var traffic = Traffic.new(pattern, seed), block = Block.new()
  var plain_traffic = plain.Traffic.new(pattern, random.stream(seed, 0))
  var coin_rng = random.stream(seed, 1)
  var arrivals = List<Radio>(), waits = List.filled(memories.size, 0)
  while traffic.slot < slots {
    traffic.deal(edit block, traffic.slot + block_slots)
    if pattern.radios > 1 { block.rank_flips() }
    for _ in 0..block.slots {
      plain_traffic.next(edit arrivals)
      coins = Coins { key: u32.wrap(coin_rng.next()) }
      for at, edit radios in crowds {
        play_slot(edit radios, arrivals, coins)
        waits[at] += radios.sum(radio => radio.queue)
      }
    }

    for at, edit entrant in entrants {
      entrant.play(block)
      expect entrant.channel.queues == crowds[at].map(radio => radio.queue)
      expect entrant.scorecard.slots_waited == waits[at]
    }
  }
}

type Few = Int where 1 <= it <= 6

test "a race plays out as lone radios would" (
  radios: Few,
  load: Load,
  rush: Percent,
  retry: Few,
  seed: Int,
) {
  compare(Pattern { radios, load, rush, rush_every: 15 }, Odds(retry), seed, 130, each(1, 45))
}

test "a race with a large crowd plays out as lone radios would" {
  compare(Pattern { radios: 70, load: 0.2, rush: 60, rush_every: 300 }, 20, 1, 700, each(1, 350))
}

test "an overloaded race, in which the fixed rule jams, plays out as lone radios would" {
  compare(Pattern { radios: 20, load: 1.0, rush: 60, rush_every: 300 }, 6, 1, 600, each(1, 100))
}
