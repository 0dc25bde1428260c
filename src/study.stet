// Repeats a race with one seed after another, and keeps each one's scores.
import ./coins { Odds }
import ./course { Course }
import ./entrant { Entrant, Carryover }
import ./race { Race }
import ./rounding { is_nearest, to_thousandths }
import ./rule { Method }
import ./scorecard { Scorecard }
import ./student { Thousandths }
import ./traffic { Load, Pattern, SlotCount }

pub type TrialCount = Int where 2 <= it <= 1000

// What a study runs at one load.
pub data Plan {
  pattern: Pattern,
  slots: SlotCount,
  warm_up: Int = 0,  // in each trial
  retry: Odds,
  first_seed: Int,
  trials: TrialCount,
} where 0 <= warm_up < slots and has_seeds(first_seed, trials)

pub fn Plan.scored_slots(self) -> Int { @slots - @warm_up }

// Whether the last seed fits in an Int.
pub fn has_seeds(first_seed: Int, trials: TrialCount) -> Bool {
  claim result == (first_seed + trials - 1 <= Int.max_value())

  first_seed <= Int.max_value() - (trials - 1)
}

// One race. It has a score for each method.
pub type Trial {
  pub readonly seed: Int,
  pub readonly arrived: Int,
  pub readonly scores: List<Score>,
}
  claim every score in @scores { @arrived == score.delivered + score.backlog }
  claim every score in @scores { (score.mean_wait is none) == (@arrived == 0) }

pub data Score {
  delivered: Int,
  backlog: Int,
  mean_wait: Thousandths?,
  radios_off: i128?,  // added up over the scored slots, if the method holds a belief
  carryover: Carryover,
}

pub data Results { plan: Plan, trials: List<Trial> }

// Each race already shares its work among the cores, so they take turns.
pub fn run(plan: Plan) -> Results {
  claim identical(result.plan, plan) and result.trials.size == plan.trials
  claim every at in 0..plan.trials { result.trials[at].seed == plan.first_seed + at }

  Plan { pattern, slots, warm_up, .. } = plan
  var trials = List<Trial>()
  for at in 0..plan.trials {
    course = Course { pattern, seed: plan.first_seed + at, slots, warm_up }
    trials.push(Trial.new(course.seed, race.run(course, rule.all(plan.retry))))
  }

  Results { plan, trials }
}

fn Trial.new(seed: Int, race: Race) -> Trial {
  claim result.seed == seed and result.arrived == race.arrived
  claim result.scores.size == race.entrants.size
  claim every at in 0..race.entrants.size { result.scores[at].is_of(race.entrants[at].value) }

  scores = race.entrants.map(entrant => Score.new(entrant.value))
  Trial { seed, arrived: race.arrived, scores }
}

pub fn Trial.score(self, method: Method) -> Score { @scores[Int(method)] }

fn Score.new(entrant: Entrant) -> Score {
  claim result.is_of(entrant)

  scored = entrant.channel.scored()
  Scorecard { slots_waited, radios_off, .. } = entrant.scorecard
  Score {
    delivered: scored.delivered,
    backlog: scored.backlog,
    mean_wait: if scored.arrived == 0 {
      none
    } else {
      to_thousandths(slots_waited, scored.arrived)
    },
    radios_off: if entrant.rule.guess() is none { none } else { radios_off },
    carryover: entrant.carryover(),
  }
}

spec fn Score.is_of(self, entrant: Entrant) -> Bool {
  channel = entrant.channel
  arrived = channel.arrived - channel.unscored
  @delivered == channel.delivered - (channel.unscored - channel.leftovers.sum())
    and @backlog == channel.queues.sum() - channel.leftovers.sum()
    and @carryover.queued == entrant.scorecard.leftovers_delivered + channel.leftovers.sum()
    and @carryover.delivered == entrant.scorecard.leftovers_delivered
    and match @mean_wait {
      some(wait) => is_nearest(wait.units, 1000 * entrant.scorecard.slots_waited, arrived)
      none => arrived == 0
    }
    and match @radios_off {
      some(total) => total == entrant.scorecard.radios_off and entrant.rule is not :tree(_)
      none => entrant.rule is :tree(_)
    }
}
