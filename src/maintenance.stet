// Which minutes a maintenance window excuses. A window is a list of revisions that only grows, and
// each minute is judged by the revision that was in force when the minute began.
import ./blame { Device }
import ./minutes { Minute, Span, is_among, is_from }

pub data Plan { start: Moment, end: Moment } where start < end

// A revision with no plan cancels the window.
pub data Revision { declared_at: Moment, plan: Plan? }

pub spec fn excuses(revisions: [Revision], minute: Minute) -> Bool {
  // Nothing is excused before it was declared.
  claim if result {
    any revision in revisions {
      is_from(minute, revision.declared_at) and revision.plans(minute)
    }
  }

  last = revisions.last() else return false
  if is_from(minute, last.declared_at) { return last.plans(minute) }
  excuses(revisions[..revisions.size - 1], minute)
}

pub spec fn Revision.plans(self, minute: Minute) -> Bool {
  @plan is some(plan) and is_from(minute, plan.start) and not is_from(minute, plan.end)
}

// Returns the minutes that a window excuses, in order.
pub fn excused_spans(revisions: [Revision]) -> List<Span> {
  claim every minute: Minute { is_among(minute, result) == excuses(revisions, minute) }

  var spans = List<Span>(), superseded = Int.max_value()
  for at, revision in reverse revisions {
    invariant every minute: Minute {
      if minute < superseded {
        not is_among(minute, spans)
          and excuses(revisions, minute) == excuses(revisions[..at], minute)
      } else {
        is_among(minute, spans) == excuses(revisions, minute)
      }
    }

    declared = minutes.first_from(revision.declared_at)
    if revision.plan is some(plan) {
      start = max(declared, minutes.first_from(plan.start))
      end = min(superseded, minutes.first_from(plan.end))
      if start < end { spans.push(Span { start, end }) }
    }

    superseded = min(superseded, declared)
  }

  spans.reversed()
}

// Whatever an edit says, every minute that began before it is excused or not just as it was.
pub proof fn an_edit_leaves_the_past(
  before: [Revision],
  after: [Revision],
  change: Revision,
  minute: Minute,
) {
  require after == before + [change], not is_from(minute, change.declared_at)

  claim is_among(minute, excused_spans(after)) == is_among(minute, excused_spans(before))
}

// What each device's windows excuse. The spans may overlap.
pub data Schedule { by_device: Map<Device, List<Span>> = Map() }

// Whether every one of `devices` is under maintenance in `minute`.
pub spec fn Schedule.is_planned_at(self, minute: Minute, devices: [Device]) -> Bool {
  every device in devices {
    @by_device.get(device) is some(spans) and is_among(minute, spans)
  }
}

// Whether that's so in every minute of `span`.
pub spec fn Schedule.is_planned(self, span: Span, devices: [Device]) -> Bool {
  every minute in span.start..span.end { @is_planned_at(minute, devices) }
}

// Whether it's so in none.
pub spec fn Schedule.is_unplanned(self, span: Span, devices: [Device]) -> Bool {
  every minute in span.start..span.end { not @is_planned_at(minute, devices) }
}

// Whether no window of `devices` begins or ends partway through `span`.
pub spec fn Schedule.is_steady_in(self, span: Span, devices: [Device]) -> Bool {
  every device in devices {
    if @by_device.get(device) is some(spans) { span.is_uncut_by(spans) }
  }
}

// Whether each of `devices` has a window that holds all of `span`.
pub fn Schedule.covers(self, span: Span, devices: [Device]) -> Bool {
  claim if result { @is_planned(span, devices) }
  claim if not result and @is_steady_in(span, devices) { @is_unplanned(span, devices) }

  devices.all(device => {
    @by_device.get(device) is some(spans)
      and spans.any(held => held.start <= span.start and span.end <= held.end)
  })
}
