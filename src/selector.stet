// Chooses the reference to follow.
import ./vote { Reading, Source, majority_agrees, majority_confirms, majority_contradicts }

// For how many ticks the clock keeps a source, though it may prefer another.
pub type Dwell = Int where 0 <= it <= 3_600

pub type Selector {
  pub readonly readings: List<Reading> = [],  // from the latest poll
  pub readonly selected: Reading? = none,

  // It's followed whenever a majority confirms it. At other times, the order waits.
  pub readonly ordered: Source? = none,

  pub readonly dwell: Dwell,
  pub readonly ticks_on_source: Size = 0,  // since the last change of source, whatever the dwell
}
  // The clock never follows a source that the majority contradicts.
  claim if @selected is some(reading) {
    @readings.has(reading) and not majority_contradicts(@readings, reading.time)
  }

  // Its source is one of a majority that agree. So a tie leaves it none, as silence does.
  claim if @selected is some(reading) { majority_confirms(@readings, reading.time) }
  claim (@selected is not none) == majority_agrees(@readings)

  // An order stays in force from one poll to the next.
  claim every reading in @readings {
    if reading.source == @ordered and majority_confirms(@readings, reading.time) {
      @selected?.source == @ordered
    }
  }

  // Once the dwell is over, as one of 0 always is, the choice owes nothing to earlier ones.
  claim if @ticks_on_source >= @dwell { @selected == choose(@readings, @ordered, kept: none) }

  claim every method except [set_dwell, reconsider] { @dwell == old @dwell }

// The count begins again just when the source changes. `ticks` have passed since `earlier`.
pub spec fn Selector.counts_from(self, earlier: Selector, ticks: Int) -> Bool {
  is_same = @selected?.source == earlier.selected?.source
  @ticks_on_source == if is_same { earlier.ticks_on_source + ticks } else { 0 }
}

// And until the dwell is over, the source changes only to an ordered one, or because no majority
// confirms it.
pub spec fn Selector.dwells_from(self, earlier: Selector, ticks: Int) -> Bool {
  source = earlier.selected?.source
  must_stay = earlier.ticks_on_source + ticks < @dwell and @confirms(source)
  is_ordered = @ordered is not none and @selected?.source == @ordered
  @counts_from(earlier, ticks) and (@selected?.source == source or is_ordered or not must_stay)
}

spec fn Selector.confirms(self, source: Source?) -> Bool {
  any reading in @readings {
    reading.source == source and majority_confirms(@readings, reading.time)
  }
}

// It has no order, and has chosen as it would with no dwell.
pub spec fn Selector.has_chosen_afresh(self) -> Bool {
  @ordered is none and @selected == choose(@readings, ordered: none, kept: none)
}

// A source's reading, and the readings that contradict it.
pub data Dispute { reading: Reading, opponents: List<Reading> }

pub type Refusal = silent | contradicted(Dispute) | unconfirmed(Dispute)

// How an order to follow `source` has to be answered.
pub spec fn is_right_answer(refusal: Refusal?, readings: [Reading], source: Source) -> Bool {
  reading = readings.first_where(each => each.source == source) else return refusal is some(:silent)

  if majority_contradicts(readings, reading.time) {
    refusal is some(:contradicted(dispute)) and dispute.shows(reading, readings)
  } else if majority_confirms(readings, reading.time) {
    refusal is none
  } else {
    refusal is some(:unconfirmed(dispute)) and dispute.shows(reading, readings)
  }
}

spec fn Dispute.shows(self, reading: Reading, readings: [Reading]) -> Bool {
  @reading == reading
    and @opponents == readings.filter(
      other => other.time.high < reading.time.low or other.time.low > reading.time.high
    )
}

pub fn Selector.new(dwell: Dwell = 0) -> Selector { Selector { dwell } }

// Counts a tick, and takes in its poll.
pub fn Selector.tick(edit self, take readings: List<Reading>) {
  claim @readings == old readings and @ordered == old @ordered
  claim @dwells_from(old self, ticks: 1)

  @reconsider(readings, @ticks_on_source + 1, @dwell)
}

// Takes in a new poll.
pub fn Selector.hear(edit self, take readings: List<Reading>) {
  claim @readings == old readings and @ordered == old @ordered
  claim @dwells_from(old self, ticks: 0)

  @reconsider(readings, @ticks_on_source, @dwell)
}

// It applies at once, to the count that's already running.
pub fn Selector.set_dwell(edit self, dwell: Dwell) {
  claim @dwell == dwell and @dwells_from(old self, ticks: 0)

  @reconsider(@readings, @ticks_on_source, dwell)
}

// Carries out an order to follow a source, or says why it's refused.
pub fn Selector.follow(edit self, source: Source) -> Refusal? {
  claim is_right_answer(result, old @readings, source)
  claim @readings == old @readings
  claim if result is none { @ordered == source and @selected?.source == source }
  claim if result is not none { identical(self, old self) }
  claim @counts_from(old self, ticks: 0)

  reading = @reading_from(source) else return :silent
  dispute = Dispute { reading, opponents: vote.opponents(@readings, reading.time) }
  match vote.verdict(@readings, reading.time) {
    :contradicted => :contradicted(dispute)
    :unconfirmed => :unconfirmed(dispute)
    :confirmed => {
      @ordered = source
      select(edit @selected, edit @ticks_on_source, reading)
      none
    }
  }
}

pub fn Selector.cancel_order(edit self) {
  claim @has_chosen_afresh() and @readings == old @readings
  claim @counts_from(old self, ticks: 0)

  @ordered = none
  select(edit @selected, edit @ticks_on_source, choose(@readings, ordered: none, kept: none))
}

pub fn Selector.reading_from(self, source: Source) -> Reading? {
  claim (result is none) == every reading in @readings { reading.source != source }
  claim if result is some(reading) { reading.source == source and @readings.has(reading) }

  @readings.first_where(reading => reading.source == source)
}

// What a choice depends on has to change together with it, or the claims on Selector wouldn't hold.
fn Selector.reconsider(edit self, take readings: List<Reading>, ticks: Size, dwell: Dwell) {
  @readings = readings
  @ticks_on_source = ticks
  @dwell = dwell

  kept = if ticks < dwell { @selected?.source } else { none }
  select(edit @selected, edit @ticks_on_source, choose(@readings, @ordered, kept))
}

fn select(edit selected: Reading?, edit ticks_on_source: Size, reading: Reading?) {
  if reading?.source != selected?.source { ticks_on_source = 0 }
  selected = reading
}

// Of the sources that a majority confirms, it prefers the ordered one, and then the one that's
// being kept. Failing those, it prefers the largest group that agrees, and within it the reading
// with the smallest error.
fn choose(readings: [Reading], ordered: Source?, kept: Source?) -> Reading? {
  claim if result is some(reading) {
    readings.has(reading) and not majority_contradicts(readings, reading.time)
  }

  claim if result is some(reading) { majority_confirms(readings, reading.time) }
  claim (result is not none) == majority_agrees(readings)

  confirmed = readings.filter(reading => vote.verdict(readings, reading.time) is :confirmed)
  if confirmed.first_where(reading => reading.source == ordered) is some(reading) { return reading }
  if confirmed.first_where(reading => reading.source == kept) is some(reading) { return reading }
  confirmed.min_by(reading => (-vote.support(readings, reading.time), reading.time.error()))
}
