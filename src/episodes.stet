// Turns each frame's contacts into episodes and totals, without keeping the frames.

part history

import ./touching { Contact }

// A stretch of contact, in which every separation is shorter than the grace period.
pub data Episode {
  contact: Contact,
  // The numbers of the first and last frames in which the groups touched.
  first_frame: Int,
  last_frame: Int,
  // How many frames they touched in, which leaves out the separations.
  contact_frames: Int,
  // The episode is incomplete, since it may have begun before the run did.
  cut_by_start: Bool,
  // The episode is incomplete, since it might have gone on if the run had.
  cut_by_end: Bool,
}

// How many frames a contact has held in so far.
pub data Total { contact: Contact, frames: Int }

// A completed frame. Separations go by its index among those, and episodes give its number. The two
// differ once a frame has been discarded.
type FrameId { index: Int, number: Int }

// What's known so far of an episode that may still go on.
type Stretch { first: FrameId, last: FrameId, contact_frames: Int }

pub type Ledger {
  // The shortest separation that ends an episode.
  pub readonly min_gap: Int,
  pub readonly frames: Size = 0,
  open: Map<Contact, Stretch> = Map(),
  counts: Map<Contact, Int> = Map(),
  // Every frame's contacts and number. Only the claims see these, and they're never stored.
  pub readonly history: ProofOnly<List<Set<Contact>>> = proof_only([]),
  pub readonly numbers: ProofOnly<List<Int>> = proof_only([]),
}
  claim @min_gap >= 1 and @frames == @history.size == @numbers.size
  claim every contact: Contact {
    (@counts.get(contact) else 0) == frames_held(@history, contact)
  }
  claim every contact: Contact { @counts.get(contact) != 0 }
  claim every contact: Contact { is_tracked(@history, @min_gap, contact, @open.get(contact)) }
  claim every contact: Contact { is_numbered(@numbers, @open.get(contact)) }

pub fn Ledger.new(grace_frames: Int) -> Ledger {
  require grace_frames >= 0
  claim result.min_gap == max(grace_frames, 1) and result.history.size == 0

  // A separation lasts at least a frame, so a grace period of 0 acts like one of 1.
  Ledger { min_gap: max(grace_frames, 1) }
}

// Adds the next frame, and returns the episodes that no later frame could extend.
pub fn Ledger.record(edit self, number: Int, contacts: Set<Contact>) -> List<Episode> {
  claim identical(@history, old @history + [contacts]) and @min_gap == old @min_gap
  claim @numbers == old @numbers + [number]
  claim every episode in result {
    is_episode(@history, @numbers, @min_gap, episode) and not episode.cut_by_end
  }

  // Each episode comes out once, in the frame that makes the separation after it long enough.
  claim every contact: Contact {
    result.count(episode => episode.contact == contact)
      == Int(has_just_ended(@history, @min_gap, contact))
  }

  claim is_in_order(result.map(episode => episode.contact))

  spec before = self
  (frame, min_gap) = (FrameId { index: @frames, number }, @min_gap)
  extend_all(edit @open, contacts, frame)
  count_all(edit @counts, contacts)
  ended = remove_ended(edit @open, frame.index - min_gap)
  @frames += 1
  @history = proof_only(@history + [contacts])
  @numbers = proof_only(@numbers + [number])

  prove every contact: Contact {
    is_tracked(@history, min_gap, contact, @open.get(contact))
      and ended.has(contact) == has_just_ended(@history, min_gap, contact)
      and if ended.get(contact) is some(stretch) {
        is_numbered(@numbers, stretch)
          and is_episode_between(
            @history,
            min_gap,
            episode_of(contact, stretch, min_gap, false),
            stretch.first.index,
            stretch.last.index,
          )
      }
  } by {
    one_more_frame(before.history, contacts, number, min_gap, contact, before.open.get(contact))
  }

  episodes_of(ended, min_gap, cut_by_end: false)
}

// Returns the episodes that are cut off if the run ends now.
pub fn Ledger.unfinished(self) -> List<Episode> {
  claim every episode in result {
    is_episode(@history, @numbers, @min_gap, episode) and episode.cut_by_end
  }

  claim every contact: Contact {
    result.count(episode => episode.contact == contact)
      == Int(not is_apart(@history, contact, @frames - @min_gap, @frames))
  }

  claim is_in_order(result.map(episode => episode.contact))

  episodes_of(@open, @min_gap, cut_by_end: true)
}

pub fn Ledger.totals(self) -> List<Total> {
  claim are_totals(@history, result)

  @counts.map((contact, frames) => Total { contact, frames }).sorted_by(it => order(it.contact))
}

fn extended(before: Stretch?, frame: FrameId) -> Stretch {
  var stretch = before else Stretch { first: frame, last: frame, contact_frames: 0 }
  stretch.last = frame
  stretch.contact_frames += 1
  stretch
}

fn extend_all(edit open: Map<Contact, Stretch>, contacts: Set<Contact>, frame: FrameId) {
  claim every contact: Contact {
    if contacts.has(contact) {
      open.get(contact) == extended((old open).get(contact), frame)
    } else {
      open.get(contact) == (old open).get(contact)
    }
  }

  for contact in contacts { open[contact] = extended(open.get(contact), frame) }
}

fn count_all(edit counts: Map<Contact, Int>, contacts: Set<Contact>) {
  claim every contact: Contact {
    (counts.get(contact) else 0) == ((old counts).get(contact) else 0) + Int(contacts.has(contact))
      and counts.has(contact) == ((old counts).has(contact) or contacts.has(contact))
  }

  for contact in contacts { counts.get_or_insert(contact, 0) += 1 }
}

// Takes out the stretches that have had no contact after the frame with this index.
fn remove_ended(edit open: Map<Contact, Stretch>, index: Int) -> Map<Contact, Stretch> {
  claim every contact: Contact {
    if (old open).get(contact) is some(stretch) and stretch.last.index <= index {
      result.get(contact) == stretch and not open.has(contact)
    } else {
      open.get(contact) == (old open).get(contact) and not result.has(contact)
    }
  }

  ended = open.filter((_, stretch) => stretch.last.index <= index)
  open.retain((_, stretch) => stretch.last.index > index)
  ended
}

fn episodes_of(stretches: Map<Contact, Stretch>, min_gap: Int, cut_by_end: Bool) -> List<Episode> {
  claim every episode in result {
    stretches.get(episode.contact) is some(stretch)
      and episode == episode_of(episode.contact, stretch, min_gap, cut_by_end)
  }

  claim every contact: Contact {
    result.count(episode => episode.contact == contact) == Int(stretches.has(contact))
  }

  claim is_in_order(result.map(episode => episode.contact))

  var episodes =
    stretches.map((contact, stretch) => episode_of(contact, stretch, min_gap, cut_by_end))
  episodes.sort_by(episode => order(episode.contact))
  episodes
}

fn episode_of(contact: Contact, stretch: Stretch, min_gap: Int, cut_by_end: Bool) -> Episode {
  Stretch { first, last, contact_frames } = stretch
  (first_frame, last_frame) = (first.number, last.number)
  cut_by_start = first.index < min_gap
  Episode { contact, first_frame, last_frame, contact_frames, cut_by_start, cut_by_end }
}

fn order(contact: Contact) -> (Int, Int, Int) {
  (contact.ligand, contact.protein, Int(contact.kind))
}
