// The test bench: the clock, and the simulated world around it. Only the bench knows the true time.
import json { Json }
import random
import ./appliance { Appliance }
import ./datasheet
import ./oscillator { Oscillator }
import ./references { Fault, References }
import ./selector { Dwell, Refusal, is_right_answer }
import ./servo { Stamp }
import ./units { Fraction, Temperature, second }
import ./vote { Source }

// The start of the year 2200. An Int of nanoseconds runs out in 2262.
pub const last_date = 7_258_118_400 * second

// The largest error bound with which the clock tells NTP clients that it's synchronized.
pub type NtpLimit = Int where 1 <= it <= 16 * second

// What a test has staged on the NTP port. It has nothing to do with the reference called ntp.
pub type NtpFault = mended | silent | rate | deny

NtpFault is Json { mended as "none" }

pub type Bench {
  pub readonly now: Int,  // the true time
  second_began: Int,      // the true time of the oscillator's last tick
  pub readonly oscillator: Oscillator,
  pub readonly references: References,
  noise: random.Rng,
  pub readonly appliance: Appliance,
  pub readonly boot: Int = 1,  // how many times the appliance has started
  pub readonly ntp_limit: NtpLimit = second,
  pub readonly ntp_fault: NtpFault = :mended,
  pub readonly ntp_requests: Int = 0,  // answered or not
}
  // Only a restart replaces the appliance. These claims' terms are at the end of this file.
  claim every method except [restart] { @carries_on_from(old self) }

  claim 0 <= @now - @second_began < @oscillator.second_length()
  claim every pub method { @recovers_from(old self) and @holds_over_from(old self) }

  claim every method except [follow, cancel_order, restart] {
    @appliance.selector.ordered == old @appliance.selector.ordered
  }

  claim every method except [set_dwell] {
    @appliance.selector.dwell == old @appliance.selector.dwell
  }

  // The clock votes on the references as they're staged now, and on a poll from this second.
  claim any polled_at in @second_began..=@now {
    @references.could_give(@appliance.selector.readings, polled_at)
  }

pub fn Bench.new(now: Int) -> Bench {
  claim result.now == now and result.boot == 1 and result.time_to_recover() == 0
  claim result.appliance.servo is not none

  references = References()
  oscillator = Oscillator()
  var noise = random.new(1), appliance = Appliance()
  appliance.tick(references.poll(now, edit noise), oscillator.temperature)
  Bench { now, second_began: now, oscillator, references, noise, appliance }
}

// Lets this many nanoseconds of true time pass.
pub fn Bench.advance(edit self, elapsed: Int) {
  require elapsed >= 0
  claim @now == old @now + elapsed and @is_staged_as(old self) and @stays_since(old self)

  end = @now + elapsed
  while end - @second_began >= @oscillator.second_length() {
    invariant old @now <= @now <= end and @is_staged_as(old self) and @stays_since(old self)
    invariant @carries_on_from(old self) and @recovers_from(old self) and @holds_over_from(old self)

    @begin_next_second()
  }

  @now = end
}

// Other callers wait during a skip, so a longer one takes several requests.
pub type SkipSeconds = Int where 0 <= it <= 86_400

// Returns false, and does nothing, if that would pass the last date that the bench can simulate.
pub fn Bench.skip(edit self, seconds: SkipSeconds) -> Bool {
  if @now > last_date - seconds * second { return false }
  @advance(seconds * second)
  true
}

pub fn Bench.set_room(edit self, temperature: Temperature) { @oscillator.room = temperature }

pub fn Bench.set_ntp_limit(edit self, limit: NtpLimit) { @ntp_limit = limit }

pub fn Bench.stage_ntp_fault(edit self, fault: NtpFault) { @ntp_fault = fault }

pub fn Bench.count_ntp_request(edit self) { @ntp_requests += 1 }

// The clock polls at once, so that a test needn't wait for a tick to see what it makes of the
// fault.
pub fn Bench.stage(edit self, source: Source, fault: Fault) {
  claim @appliance.selector.dwells_from(old @appliance.selector, ticks: 0)

  @references.stage(source, fault)
  @appliance.hear(@references.poll(@now, edit @noise))
}

// The appliance forgets everything but its dwell, and is out of service until a tick finds a
// majority. That's the way to set a clock that's too far off to correct gradually.
pub fn Bench.restart(edit self) {
  claim @boot == old @boot + 1
  claim @appliance.servo is none and @appliance.selector.has_chosen_afresh()
  claim @appliance.selector.ticks_on_source == 0

  @appliance = Appliance(@appliance.selector.dwell)
  @boot += 1
  @appliance.hear(@references.poll(@now, edit @noise))
}

pub fn Bench.follow(edit self, source: Source) -> Refusal? {
  claim is_right_answer(result, old @appliance.selector.readings, source)
  claim if result is none { @appliance.obeys(source) } else { identical(self, old self) }
  claim @appliance.selector.counts_from(old @appliance.selector, ticks: 0)

  @appliance.follow(source)
}

pub fn Bench.cancel_order(edit self) {
  claim @appliance.selector.has_chosen_afresh()
  claim @appliance.selector.counts_from(old @appliance.selector, ticks: 0)

  @appliance.cancel_order()
}

pub fn Bench.set_dwell(edit self, dwell: Dwell) {
  claim @appliance.selector.dwell == dwell
  claim @appliance.selector.dwells_from(old @appliance.selector, ticks: 0)

  @appliance.set_dwell(dwell)
}

pub fn Bench.stamp(edit self) -> Stamp? {
  claim (result is none) == (old @appliance.servo is none)
  claim if result is some(stamp) { @appliance.has_given(stamp, old @appliance) }
  claim if result is some(stamp) and @time_to_recover() == 0 { stamp.covers(@now) }
  claim @now == old @now

  @appliance.stamp(@fraction())
}

// How far the clock really is ahead of the true time.
pub fn Bench.true_error(self) -> Int? { (try @appliance.servo).dial.shown(@fraction()) - @now }

fn Bench.begin_next_second(edit self) {
  claim @now == old @second_began + (old @oscillator).second_length() and @second_began == @now
  claim @references == old @references and @recovers_from(old self) and @holds_over_from(old self)
  claim @appliance.selector.dwells_from(old @appliance.selector, ticks: 1)
  claim @stays_since(old self)

  @second_began += @oscillator.second_length()
  @now = @second_began
  @oscillator.tick(edit @noise)
  @appliance.tick(@references.poll(@now, edit @noise), @oscillator.temperature)
}

fn Bench.fraction(self) -> Fraction {
  Fraction((@now - @second_began) * second / @oscillator.second_length())
}

// The rest of this file says how a bench may differ from an earlier one. Each relation serves some
// of the numbered rules in NOTES.md:
//
// - `carries_on_from` holds across every change but a restart, and `comes_after` allows for
//   restarts too. They give the rules that timestamps increase (1), that the bound shrinks only at
//   a fix (2), and that the clock never jumps (6).
// - `holds_over_from` completes rule 2: without a reference, there's no fix.
// - `recovers_from` says when the true time is within the bound (5).
// - `stays_since` says that a source is kept through its dwell as time passes (10).
// - `is_staged_as` says that neither time nor an NTP request changes what a caller has set (8).
//
// `holds_over_from`, `recovers_from` and `stays_since` go by the earlier bench's references, so
// they're claimed of one change at a time. `comes_after` holds across any run of changes.

// It's the same boot. So the clock remembers its latest timestamp, its drift and, unless it has had
// a fix, the bound that it stated. Nor has it jumped.
pub spec fn Bench.carries_on_from(self, earlier: Bench) -> Bool {
  @boot == earlier.boot
    and @appliance.carries_on_from(earlier.appliance)
    and @keeps_pace_since(earlier)
}

// From tick to tick, the dial gains or loses at most 1 part in 1,900 of the true time.
spec fn Bench.keeps_pace_since(self, earlier: Bench) -> Bool {
  before = earlier.appliance.servo else return true
  elapsed = @second_began - earlier.second_began
  @appliance.servo is some(after)
    and 1_900 * (after.dial.start - before.dial.start - elapsed).abs() <= elapsed
}

// Every change leaves the bench this way, and so by `runs_join` does any run of changes.
pub spec fn Bench.comes_after(self, earlier: Bench) -> Bool {
  @boot > earlier.boot or @carries_on_from(earlier)
}

pub proof fn runs_join(first: Bench, middle: Bench, last: Bench) {
  require middle.comes_after(first), last.comes_after(middle)
  claim last.comes_after(first)
}

// The spec's first two rules, for any two timestamps of one boot. Each was given by a change, from
// `a` to `b` and from `c` to `d`, and anything may have happened between those.
pub proof fn timestamps_keep_the_rules(
  first: Stamp,
  later: Stamp,
  a: Bench,
  b: Bench,
  c: Bench,
  d: Bench,
) {
  require b.appliance.has_given(first, a.appliance), d.appliance.has_given(later, c.appliance)
  require c.comes_after(b), d.comes_after(c), d.boot == b.boot
  claim later.time > first.time
  claim if d.appliance.fixes == b.appliance.fixes { later.error_bound >= first.error_bound }
}

// While no reference answers, the clock gets no fix. So by `timestamps_keep_the_rules`, its bound
// can't shrink.
pub spec fn Bench.holds_over_from(self, earlier: Bench) -> Bool {
  if not earlier.references.are_all_silent() or @boot != earlier.boot { return true }
  @appliance.fixes == earlier.appliance.fixes
}

// How long right references may need to make up for wrong ones. Whenever it's 0, `stamp` promises
// that the true time is within the bound.
pub spec fn Bench.time_to_recover(self) -> Int {
  claim 0 <= result <= 180 * second

  ticks = @appliance.ticks_to_recover(@second_began, @oscillator.temperature)
  max(0, @second_began + ticks * (second + datasheet.max_drift) - @now)
}

// Once that's 0, it stays so unless time passes while most references are wrong. Until then it
// counts down while most are right, however they're delayed.
pub spec fn Bench.recovers_from(self, earlier: Bench) -> Bool {
  elapsed = @now - earlier.now
  needed = earlier.time_to_recover()
  is_helped = if needed == 0 {
    not earlier.references.are_most_wrong()
  } else {
    earlier.references.are_most_right()
  }

  if is_helped or elapsed == 0 { @time_to_recover() <= max(0, needed - elapsed) } else { true }
}

// A source that's right, as most of the others are, is kept for the whole of its dwell, however
// they're delayed. Only an order could take the clock off it.
pub spec fn Bench.stays_since(self, earlier: Bench) -> Bool {
  source = earlier.appliance.selector.selected?.source else return true
  is_safe = earlier.references.is_right(source)
    and earlier.references.are_most_right()
    and earlier.appliance.selector.ordered is none
  if not is_safe or @now >= earlier.dwell_ends() { return true }
  @appliance.selector.selected?.source == source and @dwell_ends() >= earlier.dwell_ends()
}

// The earliest true time at which the dwell can be over.
spec fn Bench.dwell_ends(self) -> Int {
  ticks_left = @appliance.selector.dwell - @appliance.selector.ticks_on_source
  @second_began + ticks_left * (second - datasheet.max_drift)
}

// All that a caller can set is as it was: the faults, the room, the order, the dwell and the NTP
// limit.
pub spec fn Bench.is_staged_as(self, earlier: Bench) -> Bool {
  @references == earlier.references
    and @oscillator.room == earlier.oscillator.room
    and @appliance.selector.ordered == earlier.appliance.selector.ordered
    and @appliance.selector.dwell == earlier.appliance.selector.dwell
    and @ntp_limit == earlier.ntp_limit
    and @ntp_fault == earlier.ntp_fault
}
