// Carries out a JSON request on the bench, and chooses its reply.
import ./bench { Bench, last_date }
import ./references { Faults }
import ./replies { says_error, says_ok, tells_answer, tells_time }
import ./requests { Command, Request }
import ./selector { Refusal, is_right_answer }
import ./servo { Stamp }
import ./units { second }
import ./vote { Source }

pub fn answer(edit bench: Bench, request: Request) -> Text {
  claim is_right_reply(result, request, old bench, bench)
  claim bench.boot == old bench.boot + Int(request.is_restart())
  claim bench.comes_after(old bench)
  claim bench.recovers_from(old bench) and bench.holds_over_from(old bench)

  match request {
    :valid(id, command) => run(edit bench, id, command)
    :bad(id, detail) => replies.bad_request(id, detail)
  }
}

fn run(edit bench: Bench, id: Int?, command: Command) -> Text {
  match command {
    :time => return time_reply(id, edit bench)
    :status => return replies.to_status(id, bench)
    :follow(target) => return replies.to_order(id, bench.follow(target.source))
    :auto => bench.cancel_order()
    :dwell(stay) => bench.set_dwell(stay.seconds)
    :restart => bench.restart()
    :skew(skew) => bench.stage(skew.source, :skew(skew.ns))
    :delay(delay) => bench.stage(delay.source, :delay(delay.ns))
    :remove(target) => bench.stage(target.source, :remove)
    :reconnect(target) => bench.stage(target.source, :reconnect)
    :temperature(room) => bench.set_room(room.celsius * 10)
    :skip(skip) => if not bench.skip(skip.seconds) { return replies.refusal(id, :past_last_date) }
    :ntp_limit(limit) => bench.set_ntp_limit(limit.ns)
    :ntp_fault(staged) => bench.stage_ntp_fault(staged.fault)
  }

  replies.success(id)
}

fn time_reply(id: Int?, edit bench: Bench) -> Text {
  stamp = bench.stamp() else return replies.refusal(id, :out_of_service)
  replies.to_poll(id, stamp, bench)
}

// The rest of this file says what a request has to tell its caller, and do to the bench.

pub spec fn is_right_reply(reply: [u8], request: Request, before: Bench, after: Bench) -> Bool {
  is_staged = every source: Source {
    after.references.faults_of(source)
      == faults_after(request, source, before.references.faults_of(source))
  }

  is_staged
    and sets_up_ntp(request, before, after)
    and keeps_dwell(request, before, after)
    and keeps_order_and_room(request, before, after)
    and match request {
      :valid(id, :time) => answers_poll(reply, id, before, after)
      :valid(id, :follow(target)) => answers_order(reply, id, target.source, before, after)
      :valid(id, :auto) => says_ok(reply, id) and after.appliance.selector.ordered is none
      :valid(id, :restart) => says_ok(reply, id) and after.boot == before.boot + 1
      :valid(id, :skip(skip)) => answers_skip(reply, id, skip.seconds, before, after)
      :valid(id, :temperature(room)) =>
        says_ok(reply, id) and after.oscillator.room == 10 * room.celsius
      :valid(id, :skew(_) | :delay(_) | :remove(_) | :reconnect(_)) => says_ok(reply, id)
      :valid(id, :dwell(_) | :ntp_limit(_) | :ntp_fault(_)) => says_ok(reply, id)
      :valid(_, :status) | :bad(_, _) => identical(after, before)
    }
}

// A reference's faults change as they're asked to, and in no other way.
spec fn faults_after(request: Request, source: Source, before: Faults) -> Faults {
  :valid(_, command) = request else return before
  match command {
    :skew(skew) if skew.source == source => Faults { ..before, skew: skew.ns }
    :delay(delay) if delay.source == source => Faults { ..before, delay: delay.ns }
    :remove(target) if target.source == source => Faults { ..before, is_removed: true }
    :reconnect(target) if target.source == source => Faults { ..before, is_removed: false }
    else => before
  }
}

// So do the NTP port's limit and fault. So they outlast a restart, as its count does.
spec fn sets_up_ntp(request: Request, before: Bench, after: Bench) -> Bool {
  limit = if request is :valid(_, :ntp_limit(asked)) { asked.ns } else { before.ntp_limit }
  fault = if request is :valid(_, :ntp_fault(asked)) { asked.fault } else { before.ntp_fault }
  after.ntp_limit == limit
    and after.ntp_fault == fault
    and after.ntp_requests == before.ntp_requests
}

// The dwell changes only as it's asked to. Only an order or a restart cuts it short, and only a
// skip lets ticks pass.
spec fn keeps_dwell(request: Request, before: Bench, after: Bench) -> Bool {
  earlier = before.appliance.selector
  selector = after.appliance.selector
  dwell = if request is :valid(_, :dwell(asked)) { asked.seconds } else { earlier.dwell }
  selector.dwell == dwell and match request {
    :valid(_, :follow(_)) => selector.counts_from(earlier, ticks: 0)
    :valid(_, :auto) => selector.has_chosen_afresh() and selector.counts_from(earlier, ticks: 0)
    :valid(_, :restart) => selector.has_chosen_afresh() and selector.ticks_on_source == 0
    :valid(_, :skip(_)) => after.stays_since(before)
    else => selector.dwells_from(earlier, ticks: 0)
  }
}

// Only `follow`, `auto` and `restart` change the order, and only `temperature` changes the room.
pub spec fn keeps_order_and_room(request: Request, before: Bench, after: Bench) -> Bool {
  is_same_order = after.appliance.selector.ordered == before.appliance.selector.ordered
  is_same_room = after.oscillator.room == before.oscillator.room
  (is_same_order or request is :valid(_, :follow(_) | :auto | :restart))
    and (is_same_room or request is :valid(_, :temperature(_)))
}

spec fn answers_skip(reply: [u8], id: Int?, seconds: Int, before: Bench, after: Bench) -> Bool {
  end = before.now + seconds * second
  if end > last_date {
    return says_error(reply, id, :past_last_date) and identical(after, before)
  }

  says_ok(reply, id) and after.now == end
}

spec fn answers_poll(reply: [u8], id: Int?, before: Bench, after: Bench) -> Bool {
  if before.appliance.servo is none { return says_error(reply, id, :out_of_service) }
  any stamp: Stamp {
    tells_time(reply, id, stamp, after)
      and after.appliance.has_given(stamp, before.appliance)
      and (stamp.covers(before.now) or before.time_to_recover() > 0)
  }
}

spec fn answers_order(reply: [u8], id: Int?, source: Source, before: Bench, after: Bench) -> Bool {
  any why: Refusal? {
    tells_answer(reply, id, why)
      and is_right_answer(why, before.appliance.selector.readings, source)
      and if why is none { after.appliance.obeys(source) } else { identical(after, before) }
  }
}
