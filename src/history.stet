// Says what episodes and totals are, in terms of a run's whole history. Only the claims use this.
// A frame here is an index into the history, which leaves out the discarded ones.

part of episodes

spec fn holds(history: [Set<Contact>], contact: Contact, frame: Int) -> Bool {
  0 <= frame < history.size and history[frame].has(contact)
}

pub spec fn frames_held(history: [Set<Contact>], contact: Contact) -> Int {
  history.count(contacts => contacts.has(contact))
}

// There's one total for each contact that has held, and none for any other.
pub spec fn are_totals(history: [Set<Contact>], totals: [Total]) -> Bool {
  is_in_order(totals.map(total => total.contact))
    and (every total in totals {
      0 < total.frames and total.frames == frames_held(history, total.contact)
    })
    and every contact: Contact {
      frames_held(history, contact) == 0 or any total in totals { total.contact == contact }
    }
}

// The contacts are sorted by ligand, protein and kind, and none is listed twice.
pub spec fn is_in_order(contacts: [Contact]) -> Bool {
  every j in 0..contacts.size {
    every i in 0..j { comes_before(contacts[i], contacts[j]) }
  }
}

spec fn comes_before(a: Contact, b: Contact) -> Bool {
  if a.ligand != b.ligand { return a.ligand < b.ligand }
  if a.protein != b.protein { return a.protein < b.protein }
  a.kind != b.kind and (a.kind is :direct or b.kind is :either)
}

spec fn is_apart(history: [Set<Contact>], contact: Contact, start: Int, end: Int) -> Bool {
  every frame in start..end { not holds(history, contact, frame) }
}

// The contact holds in `first` and `last`, with a long separation just before and none between.
spec fn is_stretch(
  history: [Set<Contact>],
  min_gap: Int,
  contact: Contact,
  first: Int,
  last: Int,
) -> Bool {
  first <= last
    and holds(history, contact, first)
    and holds(history, contact, last)
    and is_apart(history, contact, first - min_gap, first)
    and every frame in first + 1..last + 1 {
      not is_apart(history, contact, frame - min_gap, frame)
    }
}

// The episode gives the numbers of its first and last frames.
pub spec fn is_episode(
  history: [Set<Contact>],
  numbers: [Int],
  min_gap: Int,
  episode: Episode,
) -> Bool {
  any first in 0..numbers.size {
    any last in 0..numbers.size {
      numbers[first] == episode.first_frame
        and numbers[last] == episode.last_frame
        and is_episode_between(history, min_gap, episode, first, last)
    }
  }
}

// An episode is a stretch that can't be made longer. It's cut off where a contact just outside the
// run would have made it longer.
spec fn is_episode_between(
  history: [Set<Contact>],
  min_gap: Int,
  episode: Episode,
  first: Int,
  last: Int,
) -> Bool {
  contact = episode.contact
  is_stretch(history, min_gap, contact, first, last)
    and is_apart(history, contact, last + 1, last + 1 + min_gap)
    and episode.contact_frames == frames_held(history[first..last + 1], contact)
    and episode.cut_by_start == (first - min_gap < 0)
    and episode.cut_by_end == (last + min_gap >= history.size)
}

pub spec fn has_just_ended(history: [Set<Contact>], min_gap: Int, contact: Contact) -> Bool {
  holds(history, contact, history.size - min_gap - 1)
    and is_apart(history, contact, history.size - min_gap, history.size)
}

// The stretch describes the contact's latest episode.
spec fn is_latest(
  history: [Set<Contact>],
  min_gap: Int,
  contact: Contact,
  stretch: Stretch,
) -> Bool {
  (first, last) = (stretch.first.index, stretch.last.index)
  is_stretch(history, min_gap, contact, first, last)
    and stretch.contact_frames == frames_held(history[first..], contact)
    and is_apart(history, contact, last + 1, history.size)
}

// A contact has an open stretch just when the next frame could extend its latest episode.
spec fn is_tracked(
  history: [Set<Contact>],
  min_gap: Int,
  contact: Contact,
  open: Stretch?,
) -> Bool {
  stretch = open else return is_apart(history, contact, history.size - min_gap, history.size)
  is_latest(history, min_gap, contact, stretch) and history.size - stretch.last.index <= min_gap
}

spec fn is_numbered(numbers: [Int], open: Stretch?) -> Bool {
  Stretch { first, last, contact_frames: _ } = open else return true
  numbers.get(first.index) == first.number and numbers.get(last.index) == last.number
}

proof fn latest_is_episode(
  history: [Set<Contact>],
  min_gap: Int,
  contact: Contact,
  stretch: Stretch,
) {
  require 1 <= min_gap <= Int.max_value(), is_latest(history, min_gap, contact, stretch)
  claim is_episode_between(
    history,
    min_gap,
    episode_of(contact, stretch, min_gap, stretch.last.index + min_gap >= history.size),
    stretch.first.index,
    stretch.last.index,
  )
}

proof fn one_more_frame(
  history: [Set<Contact>],
  contacts: Set<Contact>,
  number: Int,
  min_gap: Int,
  contact: Contact,
  open: Stretch?,
) {
  require 1 <= min_gap <= Int.max_value(),
    history.size <= Int.max_value(),
    is_tracked(history, min_gap, contact, open)

  spec next = history + [contacts]
  claim if contacts.has(contact) {
    is_latest(next, min_gap, contact, extended(open, FrameId { index: history.size, number }))
  } else if open is some(stretch) {
    is_latest(next, min_gap, contact, stretch)
      and is_episode_between(
        next,
        min_gap,
        episode_of(contact, stretch, min_gap, stretch.last.index + min_gap >= next.size),
        stretch.first.index,
        stretch.last.index,
      )
  } else {
    is_apart(next, contact, history.size - min_gap, next.size)
  }

  if open is some(stretch) and not contacts.has(contact) {
    latest_is_episode(next, min_gap, contact, stretch)
  }
}
