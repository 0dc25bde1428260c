// What a load's trials add up to.
import ./entrant { Carryover }
import ./interval { Interval }
import ./rule { Method }
import ./student { Thousandths }
import ./study { Score, Trial }

// One method's trials, pooled.
pub data Total {
  arrived: Int = 0,
  delivered: Int = 0,
  backlog: Int = 0,
  radios_off: i128? = none,
  carryover: Carryover = Carryover {},
}

pub fn total(trials: [Trial], method: Method) -> Total {
  claim result.arrived == result.delivered + result.backlog
  claim result.arrived == trials.sum(trial => trial.arrived)
  claim result.delivered == trials.sum(trial => trial.score(method).delivered)
  claim result.carryover.queued == trials.sum(trial => trial.score(method).carryover.queued)
  claim result.carryover.delivered == trials.sum(trial => trial.score(method).carryover.delivered)

  var sum = Total {}
  for trial in trials {
    score = trial.score(method)
    sum.arrived += trial.arrived
    sum.delivered += score.delivered
    sum.backlog += score.backlog
    sum.carryover.queued += score.carryover.queued
    sum.carryover.delivered += score.carryover.delivered
    if score.radios_off is some(off) { sum.radios_off = (sum.radios_off else 0) + off }
  }

  sum
}

// What a line of the "Per trial" table is about.
pub type Subject = method(Method) | bayesian_minus(Method)

pub fn deliveries(trials: [Trial], subject: Subject, t: Thousandths) -> Interval {
  interval.of(values(trials, subject, score => Thousandths(score.delivered)), t)
}

// This is none if any trial had no messages to score, and so no mean wait.
pub fn waits(trials: [Trial], subject: Subject, t: Thousandths) -> Interval? {
  claim (result is none) == trials.any(trial => trial.arrived == 0)

  if trials.any(trial => trial.arrived == 0) { return none }
  interval.of(values(trials, subject, score => score.mean_wait else panic("messages arrived")), t)
}

// A difference is taken within each trial, where both methods faced the same arrivals.
fn values(
  trials: [Trial],
  subject: Subject,
  measure: fn(Score) -> Thousandths,
) -> List<Thousandths> {
  trials.map(trial => match subject {
    :method(method) => measure(trial.score(method))
    :bayesian_minus(rival) => measure(trial.score(:bayesian)) - measure(trial.score(rival))
  })
}
