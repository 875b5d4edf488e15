// One customer's downtime in a period: its stretches, each device's share of it, and how much of it
// is exempt as maintenance.
import json { Json }
import ./blame { Device, is_ascending }
import ./maintenance { Schedule }
import ./minutes { Minute, Span }

part proofs/statement

// `over_cap` is planned work that came after the cap was used up.
pub type Treatment = unplanned | exempt | over_cap
pub Treatment is Json

pub data Stretch { span: Span, causes: List<Device>, treatment: Treatment }

pub spec fn total_minutes(stretches: [Stretch]) -> Int {
  stretches.sum(stretch => stretch.span.end - stretch.span.start)
}

pub spec fn exempt_minutes(stretches: [Stretch]) -> Int {
  stretches.sum(stretch => if stretch.treatment == :exempt {
    stretch.span.end - stretch.span.start
  } else {
    0
  })
}

// How many minutes of `span` fall to `device`, when `causes` take them in turn.
pub spec fn turns(span: Span, causes: [Device], device: Device) -> Int {
  turns_between(span.start, span.end, causes, device)
}

pub spec fn turns_between(start: Int, end: Int, causes: [Device], device: Device) -> Int {
  claim 0 <= result <= max(end - start, 0)
  claim if result > 0 { causes.has(device) }
  decreases end - start

  if end <= start or causes.size == 0 { return 0 }
  is_its_turn = causes[(end - 1).floor_mod(causes.size)] == device
  turns_between(start, end - 1, causes, device) + if is_its_turn { 1 } else { 0 }
}

pub spec fn share_of(stretches: [Stretch], device: Device) -> Int {
  stretches.sum(stretch => turns(stretch.span, stretch.causes, device))
}

pub spec fn exempt_share_of(stretches: [Stretch], device: Device) -> Int {
  stretches.sum(stretch => if stretch.treatment == :exempt {
    turns(stretch.span, stretch.causes, device)
  } else {
    0
  })
}

pub type Statement {
  pub readonly period: Span,
  pub readonly schedule: read Schedule,
  pub readonly cap: Size,
  pub readonly stretches: List<Stretch> = [],
  pub readonly downtime: Int = 0,
  pub readonly exempt: Int = 0,                   // This is part of the downtime.
  pub readonly shares: Map<Device, Int> = Map(),  // of the downtime
  pub readonly exempt_shares: Map<Device, Int> = Map(),
}
  // No minute is counted twice, or in another period.
  claim every i in 0..@stretches.size {
    every j in 0..i { @stretches[j].span.end <= @stretches[i].span.start }
  }

  claim every stretch in @stretches {
    @period.start <= stretch.span.start and stretch.span.end <= @period.end
  }

  // Each stretch has a cause, and names none twice.
  claim every stretch in @stretches { stretch.causes.size > 0 and is_ascending(stretch.causes) }

  // The stretches add up to the totals, and so do the shares.
  claim @downtime == total_minutes(@stretches) and @downtime == @shares.values().sum()
  claim @exempt == exempt_minutes(@stretches) and @exempt == @exempt_shares.values().sum()

  // Each device's share is the minutes that were its turn.
  claim every device: Device { (@shares.get(device) else 0) == share_of(@stretches, device) }
  claim every device: Device {
    (@exempt_shares.get(device) else 0) == exempt_share_of(@stretches, device)
  }

  // Just the devices that caused something are listed, and none has more minutes exempt than it was
  // charged.
  claim every device: Device {
    @shares.has(device) == any stretch in @stretches { stretch.causes.has(device) }
  }
  claim every device: Device {
    0 <= (@exempt_shares.get(device) else 0) <= (@shares.get(device) else 0)
  }

  // The cap is never exceeded, and planned work is only charged once the cap is used up.
  claim 0 <= @exempt <= @cap and @exempt <= @downtime
  claim every stretch in @stretches {
    if stretch.treatment == :over_cap { @exempt == @cap }
  }

  // It's the earliest planned minutes that are exempt.
  claim every i in 0..@stretches.size {
    every j in 0..i {
      not (@stretches[j].treatment == :over_cap and @stretches[i].treatment == :exempt)
    }
  }

  // A minute is never exempt if any device that caused it wasn't under maintenance then, and never
  // unplanned if they all were.
  claim every stretch in @stretches {
    if stretch.treatment == :unplanned {
      @schedule.is_unplanned(stretch.span, stretch.causes)
    } else {
      @schedule.is_planned(stretch.span, stretch.causes)
    }
  }

// Whether one of `stretches` has `minute` in it, and names `device` as a cause.
pub spec fn blames(stretches: [Stretch], minute: Minute, device: Device) -> Bool {
  any stretch in stretches {
    stretch.span.start <= minute < stretch.span.end and stretch.causes.has(device)
  }
}

pub spec fn Statement.ends_by(self, minute: Minute) -> Bool {
  if @stretches.last() is some(last) { last.span.end <= minute }
}

pub fn Statement.new(period: Span, schedule: Schedule, cap: Size) -> Statement {
  claim result.period == period and result.cap == cap and identical(result.schedule, schedule)
  claim result.stretches.is_empty()

  Statement { period, schedule, cap }
}

// Counts `span` as downtime. Spans have to come in order of time, so the earliest planned minutes
// use up the cap.
pub fn Statement.add(edit self, span: Span, causes: [Device]) {
  proved require not causes.is_empty(), @period.start <= span.start, span.end <= @period.end
  proved require is_ascending(causes), @ends_by(span.start), @schedule.is_steady_in(span, causes)

  claim @ends_by(span.end)
  claim every minute: Minute {
    every device: Device {
      is_added = span.start <= minute < span.end and causes.has(device)
      blames(@stretches, minute, device) == (blames(old @stretches, minute, device) or is_added)
    }
  }

  claim @downtime == old @downtime + span.end - span.start
  claim if @schedule.covers(span, causes) {
    @exempt == min(old @exempt + span.end - span.start, @cap)
  }

  claim @cap == old @cap and @period == old @period and identical(@schedule, old @schedule)

  if not @schedule.covers(span, causes) { return @append(span, causes, :unplanned) }

  cap_reached = span.start + min(span.size(), @cap - @exempt)
  if Span.of(span.start, cap_reached) is some(within) { @append(within, causes, :exempt) }
  if Span.of(cap_reached, span.end) is some(beyond) { @append(beyond, causes, :over_cap) }
}

fn Statement.append(edit self, span: Span, causes: [Device], treatment: Treatment) {
  proved require not causes.is_empty(), @period.start <= span.start, span.end <= @period.end
  proved require is_ascending(causes), @ends_by(span.start)
  proved require if treatment == :over_cap { @exempt == @cap }
  proved require if treatment == :exempt { @exempt + span.end - span.start <= @cap }
  proved require if treatment == :unplanned {
    @schedule.is_unplanned(span, causes)
  } else {
    @schedule.is_planned(span, causes)
  }

  claim @ends_by(span.end)
  claim every minute: Minute {
    every device: Device {
      is_added = span.start <= minute < span.end and causes.has(device)
      blames(@stretches, minute, device) == (blames(old @stretches, minute, device) or is_added)
    }
  }

  @downtime += span.size()
  share_out(edit @shares, span, causes)
  if treatment == :exempt {
    @exempt += span.size()
    share_out(edit @exempt_shares, span, causes)
  }

  if edit @stretches.last() is some(last)
      and last.span.end == span.start
      and last.causes == causes
      and last.treatment == treatment {
    prove every device: Device {
      turns_between(last.span.start, span.end, causes, device)
        == turns(last.span, causes, device) + turns(span, causes, device)
    } by {
      turns_add_up(last.span.start, span.start, span.end, causes, device)
    }

    last.span.end = span.end
  } else {
    @stretches.push(Stretch { span, causes, treatment })
  }
}

// Simultaneous failures take the minutes in turn. Whose turn it is goes by the minute's number, so
// that it doesn't depend on where a span was cut.
fn share_out(edit shares: Map<Device, Int>, span: Span, causes: [Device]) {
  require not causes.is_empty()
  claim shares.values().sum() == (old shares).values().sum() + span.end - span.start
  claim every device: Device {
    (shares.get(device) else 0) == ((old shares).get(device) else 0) + turns(span, causes, device)
  }

  claim every device: Device {
    shares.has(device) == ((old shares).has(device) or turns(span, causes, device) > 0)
  }

  for minute in span.start..span.end {
    invariant every device: Device {
      so_far = turns_between(span.start, minute, causes, device)
      (shares.get(device) else 0) == ((old shares).get(device) else 0) + so_far
        and shares.has(device) == ((old shares).has(device) or so_far > 0)
    }

    shares.get_or_insert(causes[minute.floor_mod(causes.size)], 0) += 1
  }
}

// Simultaneous failures share a stretch equally, to within a minute.
pub proof fn shares_are_equal(span: Span, causes: [Device], i: Int, j: Int) {
  require is_ascending(causes), 0 <= i < causes.size, 0 <= j < causes.size
  claim turns(span, causes, causes[i]) <= turns(span, causes, causes[j]) + 1

  turns_go_round(span.start, span.end, causes, i, j)
}

// The minutes that are blamed on the same devices are shared equally too, to within one in all,
// however they're scattered, and whatever else those devices are charged.
pub proof fn joint_shares_are_equal(stretches: [Stretch], causes: [Device], i: Int, j: Int) {
  require is_ascending(causes), 0 <= i < causes.size, 0 <= j < causes.size

  spec joint = stretches.filter(stretch => stretch.causes == causes)
  spec others = stretches.filter(stretch => stretch.causes != causes)
  claim share_of(joint, causes[i]) <= share_of(joint, causes[j]) + 1
  claim share_of(stretches, causes[i]) == share_of(joint, causes[i]) + share_of(others, causes[i])
}
