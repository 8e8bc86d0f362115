// The clock appliance. It knows only what a real one would: its oscillator's count and
// temperature, and what its references say.
import ./drift { makes_progress }
import ./oscillator { is_one_second }
import ./selector { Dwell, Refusal, Selector, is_right_answer }
import ./servo { Fix, Servo, Stamp, is_counted_as }
import ./span { Span }
import ./units { Fraction, Temperature }
import ./vote { Reading, Source, majority_agrees, spans_what_half_allow }

pub type Appliance {
  pub readonly selector: Selector,
  pub readonly servo: Servo? = none,  // none while the clock is out of service

  // The ticks at which it had a reference. While this stands still, the clock is on its own.
  pub readonly fixes: ProofOnly<Tally> = proof_only(Tally { count: 0 }),
}
  // Nothing makes the clock forget its latest timestamp or, while it has no reference, the bound
  // that it stated. `stamp` promises to exceed the first and to reach the second.
  claim every method {
    if old @servo is some(before) {
      @servo is some(after)
        and after.dial.latest >= before.dial.latest
        and (@selector.selected is not none or after.stated_bound >= before.stated_bound)
    }
  }

  claim every method { @carries_on_from(old self) }
  claim every method except [tick] { @fixes == old @fixes }
  claim every method {
    @fixes != old @fixes or @servo?.last_fix == (old @servo)?.last_fix
  }

pub spec data Tally { count: Int }

// The same rule, over any number of calls. Nor does the clock go back to having no learned drift.
pub spec fn Appliance.carries_on_from(self, earlier: Appliance) -> Bool {
  if @fixes.count < earlier.fixes.count { return false }
  before = earlier.servo else return true
  @servo is some(after)
    and after.dial.latest >= before.dial.latest
    and (@fixes.count > earlier.fixes.count or after.stated_bound >= before.stated_bound)
    and (after.has_learned() or not before.has_learned())
}

// `stamp` is the last that the clock has given, and it was given since `earlier`.
pub spec fn Appliance.has_given(self, stamp: Stamp, earlier: Appliance) -> Bool {
  @servo is some(after)
    and after.dial.latest == stamp.time
    and after.stated_bound == stamp.error_bound
    and if earlier.servo is some(before) { stamp.time > before.dial.latest } else { true }
}

// A clock that hasn't been set has nothing to unlearn.
pub spec fn Appliance.ticks_to_recover(self, began: Int, temperature: Temperature) -> Int {
  if @servo is some(servo) { servo.ticks_to_recover(began, temperature) } else { 0 }
}

pub fn Appliance.new(dwell: Dwell = 0) -> Appliance { Appliance { selector: Selector(dwell) } }

// Begins the oscillator's next second, with a poll that was taken at that instant. The first poll
// to find a majority puts the clock in service.
pub fn Appliance.tick(edit self, take readings: List<Reading>, temperature: Temperature) {
  claim @selector.readings == old readings and @selector.dwells_from(old @selector, ticks: 1)
  claim @fixes.count == old @fixes.count + Int(majority_agrees(old readings))
  claim if majority_agrees(old readings) { @servo?.last_fix == @servo?.dial.start }

  // Unless most of the readings are wrong, the error bound allows for the true time.
  claim if majority_agrees(old readings) {
    @servo is some(servo) and spans_what_half_allow(servo.truth, old readings)
  }

  // A clock that has just been set to the right time has nothing to unlearn.
  claim if old @servo is none and vote.agreed_time(old readings) is some(agreed) {
    every now in agreed.low..=agreed.high { @ticks_to_recover(now, temperature) == 0 }
  }

  claim every began: Int {
    every ended: Int {
      every was: Temperature {
        if is_one_second(began, ended, was) {
          makes_progress(
            vote.agreed_time(old readings),
            ended,
            (old self).ticks_to_recover(began, was),
            @ticks_to_recover(ended, temperature),
          )
        }
      }
    }
  }

  @selector.tick(readings)
  fix = @fix()
  if fix is not none { @fixes = proof_only(Tally { count: @fixes.count + 1 }) }
  if edit @servo is some(servo) {
    servo.tick(fix, temperature)
  } else if fix is some(first) {
    @servo = Servo(first, temperature)
  }
}

// Takes in a poll from between two ticks. That can change the source, but not yet the steering.
pub fn Appliance.hear(edit self, take readings: List<Reading>) {
  claim @selector.readings == old readings and identical(@servo, old @servo)

  @selector.hear(readings)
}

pub fn Appliance.follow(edit self, source: Source) -> Refusal? {
  claim is_right_answer(result, old @selector.readings, source)
  claim if result is none { @obeys(source) } else { identical(self, old self) }

  @selector.follow(source)
}

pub spec fn Appliance.obeys(self, source: Source) -> Bool {
  @selector.ordered == source and @selector.selected?.source == source
}

pub fn Appliance.cancel_order(edit self) { @selector.cancel_order() }

pub fn Appliance.set_dwell(edit self, dwell: Dwell) { @selector.set_dwell(dwell) }

pub fn Appliance.stamp(edit self, fraction: Fraction) -> Stamp? {
  claim (result is none) == (old @servo is none)
  claim if result is some(stamp) { @has_given(stamp, old self) }

  // If the servo's `truth` and `drift` are right, the true time is within the bound.
  claim if old @servo is some(before) and result is some(stamp) {
    every began in before.truth.low..=before.truth.high {
      every drift in before.drift.low..=before.drift.high {
        every elapsed: Int {
          if is_counted_as(elapsed, fraction, drift) { stamp.covers(began + elapsed) }
        }
      }
    }
  }

  edit servo = @servo else return none
  servo.stamp(fraction)
}

pub type Mode = out_of_service | following | holdover

pub fn Appliance.mode(self) -> Mode {
  claim (result is :out_of_service) == (@servo is none)
  claim (result is :following) == (@servo is not none and majority_agrees(@selector.readings))

  if @servo is none { return :out_of_service }
  if @selector.selected is none { :holdover } else { :following }
}

fn Appliance.fix(self) -> Fix? {
  claim (result is not none) == majority_agrees(@selector.readings)

  selected = try @selector.selected

  // So the panic below is never reached.
  prove vote.agreed_time(@selector.readings) is not none
  agreed = vote.agreed_time(@selector.readings) else panic("a selected source has a majority")
  time = Span.around(selected.time.middle(), selected.source.accuracy)
  Fix { target: Reading { ..selected, time }, agreed }
}
