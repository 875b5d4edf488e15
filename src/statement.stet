// One customer's downtime in a period: its stretches, each device's share of it, and how much of it
// is exempt as maintenance.
import json { Json }
import ./blame { Device, is_ascending }
import ./maintenance { Schedule }
import ./minutes { Minute, Span }

part proofs/statement

// `over_cap` is planned work that came after the cap was used up.
pub type Treatment = unplanned | exempt | over_cap
pub Treatment is Json

pub data Stretch { span: Span, causes: List<Device>, treatment: Treatment }

pub spec fn total_minutes(stretches: [Stretch]) -> Int {
  stretches.sum(stretch => stretch.span.end - stretch.span.start)
}

pub spec fn exempt_minutes(stretches: [Stretch]) -> Int {
  stretches.sum(stretch => if stretch.treatment == :exempt {
    stretch.span.end - stretch.span.start
  } else {
    0
  })
}

pub type Statement {
  pub readonly period: Span,
  pub readonly schedule: read Schedule,
  pub readonly cap: Size,
  pub readonly stretches: List<Stretch> = [],
  pub readonly downtime: Int = 0,
  pub readonly exempt: Int = 0,  // This is part of the downtime.
}
  // No minute is counted twice, or in another period.
  claim every i in 0..@stretches.size {
    every j in 0..i { @stretches[j].span.end <= @stretches[i].span.start }
  }

  claim every stretch in @stretches {
    @period.start <= stretch.span.start and stretch.span.end <= @period.end
  }

  // Each stretch has a cause, and names none twice.
  claim every stretch in @stretches { stretch.causes.size > 0 and is_ascending(stretch.causes) }

  // The stretches add up to the totals.
  claim @downtime == total_minutes(@stretches) and @exempt == exempt_minutes(@stretches)

  // The cap is never exceeded, and planned work is only charged once the cap is used up.
  claim 0 <= @exempt <= @cap and @exempt <= @downtime
  claim every stretch in @stretches {
    if stretch.treatment == :over_cap { @exempt == @cap }
  }

  // It's the earliest planned minutes that are exempt.
  claim every i in 0..@stretches.size {
    every j in 0..i {
      not (@stretches[j].treatment == :over_cap and @stretches[i].treatment == :exempt)
    }
  }

  // A minute is never exempt if any device that caused it wasn't under maintenance then, and never
  // unplanned if they all were.
  claim every stretch in @stretches {
    if stretch.treatment == :unplanned {
      @schedule.is_unplanned(stretch.span, stretch.causes)
    } else {
      @schedule.is_planned(stretch.span, stretch.causes)
    }
  }

// Whether one of `stretches` has `minute` in it, and names `device` as a cause.
pub spec fn blames(stretches: [Stretch], minute: Minute, device: Device) -> Bool {
  any stretch in stretches {
    stretch.span.start <= minute < stretch.span.end and stretch.causes.has(device)
  }
}

pub spec fn Statement.ends_by(self, minute: Minute) -> Bool {
  if @stretches.last() is some(last) { last.span.end <= minute }
}

pub fn Statement.new(period: Span, schedule: Schedule, cap: Size) -> Statement {
  claim result.period == period and result.cap == cap and identical(result.schedule, schedule)
  claim result.stretches.is_empty()

  Statement { period, schedule, cap }
}

// Counts `span` as downtime. Spans have to come in order of time, so the earliest planned minutes
// use up the cap.
pub fn Statement.add(edit self, span: Span, causes: [Device]) {
  proved require not causes.is_empty(), @period.start <= span.start, span.end <= @period.end
  proved require is_ascending(causes), @ends_by(span.start), @schedule.is_steady_in(span, causes)

  claim @ends_by(span.end)
  claim every minute: Minute {
    every device: Device {
      is_added = span.start <= minute < span.end and causes.has(device)
      blames(@stretches, minute, device) == (blames(old @stretches, minute, device) or is_added)
    }
  }

  claim @downtime == old @downtime + span.end - span.start
  claim if @schedule.covers(span, causes) {
    @exempt == min(old @exempt + span.end - span.start, @cap)
  }

  claim @cap == old @cap and @period == old @period and identical(@schedule, old @schedule)

  if not @schedule.covers(span, causes) { return @append(span, causes, :unplanned) }

  cap_reached = span.start + min(span.size(), @cap - @exempt)
  if Span.of(span.start, cap_reached) is some(within) { @append(within, causes, :exempt) }
  if Span.of(cap_reached, span.end) is some(beyond) { @append(beyond, causes, :over_cap) }
}

fn Statement.append(edit self, span: Span, causes: [Device], treatment: Treatment) {
  proved require not causes.is_empty(), @period.start <= span.start, span.end <= @period.end
  proved require is_ascending(causes), @ends_by(span.start)
  proved require if treatment == :over_cap { @exempt == @cap }
  proved require if treatment == :exempt { @exempt + span.end - span.start <= @cap }
  proved require if treatment == :unplanned {
    @schedule.is_unplanned(span, causes)
  } else {
    @schedule.is_planned(span, causes)
  }

  claim @ends_by(span.end)
  claim every minute: Minute {
    every device: Device {
      is_added = span.start <= minute < span.end and causes.has(device)
      blames(@stretches, minute, device) == (blames(old @stretches, minute, device) or is_added)
    }
  }

  @downtime += span.size()
  if treatment == :exempt { @exempt += span.size() }

  if edit @stretches.last() is some(last)
      and last.span.end == span.start
      and last.causes == causes
      and last.treatment == treatment {
    last.span.end = span.end
  } else {
    @stretches.push(Stretch { span, causes, treatment })
  }
}

// ## Shares

// How many minutes have exactly these causes.
pub spec fn minutes_caused_by(stretches: [Stretch], causes: [Device]) -> Int {
  stretches.sum(stretch => if stretch.causes == causes {
    stretch.span.end - stretch.span.start
  } else {
    0
  })
}

// How many minutes of `stretch` fall to `device`. Its causes take them in turn, going on from where
// they left off in the `earlier` stretches.
pub spec fn turns(earlier: [Stretch], stretch: Stretch, device: Device) -> Int {
  first = minutes_caused_by(earlier, stretch.causes)
  turns_between(first, first + stretch.span.end - stretch.span.start, stretch.causes, device)
}

// Turns are numbered from 0, which falls to the first of `causes`.
pub spec fn turns_between(start: Int, end: Int, causes: [Device], device: Device) -> Int {
  claim 0 <= result <= max(end - start, 0)
  claim if result > 0 { causes.has(device) }
  decreases end - start

  if end <= start or causes.size == 0 { return 0 }
  is_its_turn = causes[(end - 1).floor_mod(causes.size)] == device
  turns_between(start, end - 1, causes, device) + if is_its_turn { 1 } else { 0 }
}

pub spec fn share_of(stretches: [Stretch], device: Device) -> Int {
  last = stretches.last() else return 0
  earlier = stretches[..stretches.size - 1]
  share_of(earlier, device) + turns(earlier, last, device)
}

pub spec fn exempt_share_of(stretches: [Stretch], device: Device) -> Int {
  last = stretches.last() else return 0
  earlier = stretches[..stretches.size - 1]
  exempt_share_of(earlier, device)
    + if last.treatment == :exempt { turns(earlier, last, device) } else { 0 }
}

pub spec fn is_cause(stretches: [Stretch], device: Device) -> Bool {
  any stretch in stretches { stretch.causes.has(device) }
}

pub data Shares { downtime: Map<Device, Int> = Map(), exempt: Map<Device, Int> = Map() }

// Each set of simultaneous failures takes its minutes in turn, in one round for the whole period.
// There can be a set for every minute, so a statement doesn't keep the rounds.
pub fn Statement.shares(self) -> Shares {
  claim result.downtime.values().sum() == @downtime and result.exempt.values().sum() == @exempt

  // Each device's share is the minutes that were its turn.
  claim every device: Device {
    (result.downtime.get(device) else 0) == share_of(@stretches, device)
      and (result.exempt.get(device) else 0) == exempt_share_of(@stretches, device)
  }

  // Just the devices that caused something are listed, and none has more minutes exempt than it was
  // charged.
  claim every device: Device { result.downtime.has(device) == is_cause(@stretches, device) }
  claim every device: Device {
    0 <= (result.exempt.get(device) else 0) <= (result.downtime.get(device) else 0)
  }

  var shares = Shares {}, turns_taken = Map<List<Device>, Int>()
  for at, stretch in @stretches {
    invariant shares.downtime.values().sum() == total_minutes(@stretches[..at])
    invariant shares.exempt.values().sum() == exempt_minutes(@stretches[..at])
    invariant every causes: List<Device> {
      (turns_taken.get(causes) else 0) == minutes_caused_by(@stretches[..at], causes)
    }

    invariant every device: Device {
      (shares.downtime.get(device) else 0) == share_of(@stretches[..at], device)
        and (shares.exempt.get(device) else 0) == exempt_share_of(@stretches[..at], device)
    }

    invariant every device: Device {
      shares.downtime.has(device) == is_cause(@stretches[..at], device)
    }

    invariant every device: Device {
      0 <= (shares.exempt.get(device) else 0) <= (shares.downtime.get(device) else 0)
    }

    first_turn = turns_taken.get(stretch.causes) else 0
    count = stretch.span.size()
    turns_taken[stretch.causes] = first_turn + count

    list_all(edit shares.downtime, stretch.causes)
    share_out(edit shares.downtime, first_turn, count, stretch.causes)
    if stretch.treatment == :exempt {
      share_out(edit shares.exempt, first_turn, count, stretch.causes)
    }
  }

  shares
}

// A device is listed even if its turn never comes.
fn list_all(edit shares: Map<Device, Int>, causes: [Device]) {
  claim shares.values().sum() == (old shares).values().sum()
  claim every device: Device {
    (shares.get(device) else 0) == ((old shares).get(device) else 0)
      and shares.has(device) == ((old shares).has(device) or causes.has(device))
  }

  for device in causes {
    if not shares.has(device) { shares[device] = 0 }
  }
}

// Gives `causes` the next `count` minutes, one each in turn.
fn share_out(edit shares: Map<Device, Int>, first_turn: Int, count: Int, causes: [Device]) {
  require not causes.is_empty(), count >= 0
  claim shares.values().sum() == (old shares).values().sum() + count
  claim every device: Device {
    added = turns_between(first_turn, first_turn + count, causes, device)
    (shares.get(device) else 0) == ((old shares).get(device) else 0) + added
      and shares.has(device) == ((old shares).has(device) or added > 0)
  }

  for turn in first_turn..first_turn + count {
    invariant every device: Device {
      so_far = turns_between(first_turn, turn, causes, device)
      (shares.get(device) else 0) == ((old shares).get(device) else 0) + so_far
        and shares.has(device) == ((old shares).has(device) or so_far > 0)
    }

    shares.get_or_insert(causes[turn.floor_mod(causes.size)], 0) += 1
  }
}

// Simultaneous failures share a stretch equally, to within a minute.
pub proof fn shares_are_equal(earlier: [Stretch], stretch: Stretch, i: Int, j: Int) {
  spec causes = stretch.causes

  require is_ascending(causes), 0 <= i < causes.size, 0 <= j < causes.size

  claim turns(earlier, stretch, causes[i]) <= turns(earlier, stretch, causes[j]) + 1

  first = minutes_caused_by(earlier, causes)
  turns_go_round(first, first + stretch.span.end - stretch.span.start, causes, i, j)
}

// The minutes that are blamed on the same devices are shared equally too, to within one in all,
// however they're scattered, and whatever else those devices are charged.
pub proof fn joint_shares_are_equal(stretches: [Stretch], causes: [Device], i: Int, j: Int) {
  require is_ascending(causes), 0 <= i < causes.size, 0 <= j < causes.size

  spec joint = stretches.filter(stretch => stretch.causes == causes)
  spec others = stretches.filter(stretch => stretch.causes != causes)
  claim share_of(joint, causes[i]) <= share_of(joint, causes[j]) + 1
  claim share_of(stretches, causes[i]) == share_of(joint, causes[i]) + share_of(others, causes[i])

  one_round(stretches, causes, causes[i])
  one_round(stretches, causes, causes[j])
  turns_go_round(0, minutes_caused_by(stretches, causes), causes, i, j)
  rounds_are_apart(stretches, causes, causes[i])
}
