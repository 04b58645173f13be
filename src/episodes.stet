// Turns each frame's contacts into episodes and totals, without keeping the frames.

import ./touching { Contact }

// A stretch of contact, in which every separation is shorter than the grace period.
pub data Episode {
  contact: Contact,
  // The first and last frames in which the groups touched.
  first_frame: Int,
  last_frame: Int,
  // How many frames they touched in, which leaves out the separations.
  contact_frames: Int,
  // The episode is incomplete, since it may have begun before the run did.
  cut_by_start: Bool,
  // The episode is incomplete, since it might have gone on if the run had.
  cut_by_end: Bool,
}

// How many frames a contact has held in so far.
pub data Total { contact: Contact, frames: Int }

// What's known so far of an episode that may still go on.
type Stretch { first_frame: Int, last_frame: Int, contact_frames: Int }

pub type Ledger {
  // The shortest separation that ends an episode.
  min_gap: Int,
  pub readonly frames: Size = 0,
  open: Map<Contact, Stretch> = Map(),
  counts: Map<Contact, Int> = Map(),
}

pub fn Ledger.new(grace_frames: Int) -> Ledger {
  require grace_frames >= 0

  // A separation lasts at least a frame, so a grace period of 0 acts like one of 1.
  Ledger { min_gap: max(grace_frames, 1) }
}

// Adds the next frame, and returns the episodes that no later frame could extend.
pub fn Ledger.record(edit self, contacts: Set<Contact>) -> List<Episode> {
  frame = @frames
  for contact in contacts {
    @open[contact] = extended(@open.get(contact), frame)
    @counts.increment(contact)
  }

  @frames += 1
  min_gap = @min_gap
  ended = @open.filter((_, stretch) => frame - stretch.last_frame >= min_gap)
  @open.retain((_, stretch) => frame - stretch.last_frame < min_gap)
  episodes_of(ended, min_gap, cut_by_end: false)
}

// Returns the episodes that are cut off if the run ends now.
pub fn Ledger.unfinished(self) -> List<Episode> { episodes_of(@open, @min_gap, cut_by_end: true) }

pub fn Ledger.totals(self) -> List<Total> {
  @counts.map((contact, frames) => Total { contact, frames }).sorted_by(it => order(it.contact))
}

fn extended(before: Stretch?, frame: Int) -> Stretch {
  stretch = before else return Stretch { first_frame: frame, last_frame: frame, contact_frames: 1 }
  Stretch { ..stretch, last_frame: frame, contact_frames: stretch.contact_frames + 1 }
}

fn episodes_of(stretches: Map<Contact, Stretch>, min_gap: Int, cut_by_end: Bool) -> List<Episode> {
  var episodes = stretches.map((contact, stretch) => Episode {
    contact,
    first_frame: stretch.first_frame,
    last_frame: stretch.last_frame,
    contact_frames: stretch.contact_frames,
    cut_by_start: stretch.first_frame < min_gap,
    cut_by_end,
  })

  episodes.sort_by(episode => order(episode.contact))
  episodes
}

fn order(contact: Contact) -> (Int, Int, Int) {
  (contact.ligand, contact.protein, Int(contact.kind))
}
