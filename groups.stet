// Groups of events, and the check that each can be counted at all.

import ./assignments { Assignment, all_idle, counts, counts_all, is_allowed, is_legal }
import ./events { Event }
import ./matching

// Events that have to be counted over the same cycles. A pinned group is never rotated out, so its
// totals are exact, and the other groups share the counters that it leaves.
pub data Group { events: List<Event>, is_pinned: Bool = false }

// The group at this index of the caller's list could never be counted.
pub data NeverFits { index: Size, events: List<Event>, reason: Misfit }

pub type Misfit = by_itself | beside_pinned

pub NeverFits is Shown {
  fn text(self) -> Text {
    why = match @reason {
      :by_itself => "there's no way to give each of its events a counter"
      :beside_pinned => "the pinned groups hold counters that it needs"
    }

    "group {@index} ({@events.map(event => event.name).join(", ")}) can never fit: {why}"
  }
}

// Gives counters to the pinned groups, and checks that every other group can join them.
pub fn admit(groups: [Group]) -> Assignment fails NeverFits {
  claim if succeeds {
    is_legal(result)
      and counts_pinned(result, groups)
      and is_only_pinned(result, groups)
      and every group in groups { matching.extended(result, group.events) is not none }
  }

  claim if fails NeverFits(refused) { is_fair_refusal(refused, groups) }

  var pinned = all_idle
  for index, group in groups {
    invariant is_only_pinned(pinned, groups[..index]) and counts_pinned(pinned, groups[..index])

    if group.is_pinned {
      // Any way of counting the pinned groups up to this one would extend what's pinned so far.
      prove every way: Assignment {
        if is_allowed(way) and counts_pinned(way, groups[..index + 1]) {
          matching.is_extension(way, pinned, group.events)
        }
      }

      // A way of counting them all would be one of those.
      prove every way: Assignment {
        if counts_pinned(way, groups) { counts_pinned(way, groups[..index + 1]) }
      }

      pinned = matching.extended(pinned, group.events) else fail refusal(index, group)
    }
  }

  for index, group in groups {
    if matching.extended(pinned, group.events) is none { fail refusal(index, group) }
  }

  pinned
}

fn refusal(index: Size, group: Group) -> NeverFits {
  fits_by_itself = matching.extended(all_idle, group.events) is not none
  NeverFits {
    index,
    events: group.events,
    reason: if fits_by_itself { :beside_pinned } else { :by_itself },
  }
}

// It names a group that can never fit, and blames the pinned groups only if it would fit alone.
pub spec fn is_fair_refusal(refused: NeverFits, groups: [Group]) -> Bool {
  can_never_fit(groups, refused.index)
    and is_to_blame(groups, refused.index)
    and refused.events == groups[refused.index].events
    and (refused.reason == :beside_pinned) == any way: Assignment {
      is_allowed(way) and counts_all(way, groups[refused.index].events)
    }
}

// If the pinned groups clash, no group can fit beside them, however harmless. So the blame goes to
// a group that can't join pinned groups which do fit: all of them, or if it's pinned, the earlier
// ones.
spec fn is_to_blame(groups: [Group], index: Size) -> Bool {
  if index < groups.size and groups[index].is_pinned {
    can_pin(groups[..index]) and not can_pin(groups[..index + 1])
  } else {
    can_pin(groups)
  }
}

// Some way of setting the counters counts all the pinned groups.
spec fn can_pin(groups: [Group]) -> Bool {
  any way: Assignment { is_allowed(way) and counts_pinned(way, groups) }
}

// No way of setting the counters counts this group and the pinned ones.
pub spec fn can_never_fit(groups: [Group], index: Size) -> Bool {
  index < groups.size and every way: Assignment {
    not (is_allowed(way) and counts_pinned(way, groups) and counts_all(way, groups[index].events))
  }
}

// Some way of setting the counters counts every group.
pub spec fn all_fit_at_once(groups: [Group]) -> Bool {
  any way: Assignment { counts_groups(way, groups) }
}

// It's a way that the counters can be set, and it counts every group.
pub spec fn counts_groups(way: Assignment, groups: [Group]) -> Bool {
  is_allowed(way) and every group in groups { counts_all(way, group.events) }
}

pub spec fn counts_pinned(assignment: Assignment, groups: [Group]) -> Bool {
  every group in groups {
    if group.is_pinned { counts_all(assignment, group.events) }
  }
}

spec fn is_only_pinned(assignment: Assignment, groups: [Group]) -> Bool {
  every event: Event {
    if counts(assignment, event) {
      any group in groups { group.is_pinned and group.events.has(event) }
    }
  }
}
