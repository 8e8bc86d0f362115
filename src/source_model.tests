// Compares the source that the clock selects with a slow model, written from README.md's words.
import ./bench { Bench }
import ./bench_helpers { new_bench, source_of }
import ./steps { Pause, Stay, Step, take_step }
import ./vote { Reading, Source }
import ./vote_model { is_in_a_majority, largest_group }

type Chooser { source: Source?, ordered: Source? = none, dwell: Int = 0, ticks: Int = 0 }

fn Chooser.choose(edit self, readings: [Reading], is_afresh: Bool) {
  confirmed = readings.filter(reading => is_in_a_majority(reading, readings))
  sources = confirmed.map(reading => reading.source)
  next = if @ordered is some(ordered) and sources.has(ordered) {
    @ordered
  } else if @source is some(kept) and sources.has(kept) and @ticks < @dwell and not is_afresh {
    @source
  } else {
    confirmed.min_by(each => (-largest_group(each, readings), each.time.error()))?.source
  }

  if next != @source { @ticks = 0 }
  @source = next
}

// The step has to make one poll at most.
fn Chooser.check(edit self, edit bench: Bench, step: Step) {
  before = bench.appliance.selector.readings
  take_step(edit bench, step)
  readings = bench.appliance.selector.readings
  match step {
    :wait(_) => if readings != before { @ticks += 1 }
    :dwell(stay) => @dwell = stay.seconds
    :follow(source) => {
      if readings.any(each => each.source == source and is_in_a_majority(each, readings)) {
        @ordered = source
      }
    }
    :auto => @ordered = none
    :restart => self = Chooser { source: none, dwell: @dwell }
    else => {}
  }

  @choose(readings, is_afresh: step is :auto)
  expect source_of(bench) == @source
}

fn one_poll_at_a_time(step: Step) -> List<Step> {
  match step {
    :wait(:tick) => List.filled(3, :wait(:blink))
    :wait(:window) => List.filled(183, :wait(:blink))
    :skew_all(size, is_ahead) => Source.all.map(source => Step.skew(source, size, is_ahead))
    :split(size) => [:remove(:ntp), :skew(:gps, size, true), :skew(:ptp, size, true)]
    :remove_all => Source.all.map(source => Step.remove(source))
    else => [step]
  }
}

test "the source is the one that a slow model selects, at every poll" (
  stay: Stay,
  steps: List<(Step, Source, Pause)>,
) {
  var bench = new_bench(), model = Chooser { source: :gps }
  model.check(edit bench, :dwell(stay))
  for (step, mended, pause) in steps {
    // A source that's mended gives the clock something to prefer.
    mending: List<Step> = [:reconnect(mended), :skew(mended, :zero, true), :delay(mended, :zero)]
    for each in ([step] + mending + [:wait(pause)]).flat_map(each => one_poll_at_a_time(each)) {
      model.check(edit bench, each)
    }
  }
}
