// A Learner by itself. The whole clock's drift is tested in learning.tests.

const room: Temperature = 250

// An oscillator that stays at one temperature, beside its learner.
type Trial { now: Int = 0, learner: Learner = Learner(Span.around(0, 300), room) }

fn Trial.run(edit self, seconds: Int, drift: Int, error: Int?) {
  for _ in 0..seconds {
    @now += second - drift
    @learner.tick(error.map(size => Span.around(@now, size)), room)
  }
}

test "the drift is learned after a minute" {
  var trial = Trial {}
  trial.run(59, drift: -1_234, error: 300)
  expect trial.learner.drift_at(room) == rated_drift
  trial.run(1, drift: -1_234, error: 300)
  expect trial.learner.drift_at(room) == Span.around(-1_234, 14)
}

test "the drift is less certain at another temperature" {
  var trial = Trial {}
  trial.run(60, drift: 500, error: 300)
  expect trial.learner.drift_at(each(150, 350)) == Span.around(500, 814)
}

test "a measurement carries on through a gap in the references" {
  var trial = Trial {}
  trial.run(599, drift: 500, error: none)
  expect trial.learner.drift_at(room) == rated_drift
  trial.run(1, drift: 500, error: 300)
  expect trial.learner.drift_at(room) == Span.around(500, 5)
}

test "vague references widen the range, and leave a good guess even if they contradict it" {
  (error, seconds, drift_error) = each((50_000, 180, 1_671), (60_000, 120, 2_004))
  var trial = Trial {}
  trial.run(60, drift: 500, error: 300)
  trial.run(seconds, drift: 600, error: error)
  expect trial.learner.drift_at(room) == Span.around(600, drift_error)
  expect trial.learner.best_guess(room) == 500
  trial.run(60, drift: 5_000, error: error)
  expect trial.learner.drift_at(room) == Span.around(5_000, drift_error)
  expect trial.learner.best_guess(room) == 500
}

test "a good measurement replaces a narrower one" {
  var trial = Trial {}
  trial.run(60, drift: 500, error: 0)
  trial.run(60, drift: 505, error: 600)
  expect trial.learner.drift_at(room) == Span.around(505, 14)
}

test "a drift that the datasheet rules out isn't believed" {
  var trial = Trial {}
  trial.run(60, drift: 50_000, error: 300)
  expect trial.learner.drift_at(room) == rated_drift
}

test "a drift that the datasheet rules out doesn't erase the best guess" {
  var trial = Trial {}
  trial.run(60, drift: 500, error: 300)
  trial.run(180, drift: 50_000, error: 300)
  expect trial.learner.best_guess(room) == 500
}

test "a good guess moves only as far as two measurements in a row both say" {
  (first, next, expected) = each((900, 500, 500), (900, 100, 500), (900, 700, 700), (700, 900, 700))
  var trial = Trial {}
  trial.run(60, drift: 500, error: 300)
  trial.run(60, drift: first, error: 300)
  expect trial.learner.best_guess(room) == 500
  trial.run(60, drift: next, error: 300)
  expect trial.learner.best_guess(room) == expected
}
