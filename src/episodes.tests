fn with_residue(protein: Int) -> Contact { Contact { ligand: 0, protein, kind: :direct } }

// Plays a run in which '#' is a frame of contact, and 'x' is a discarded one. In the result, < and
// > mark ends that are cut off.
fn play(grace_frames: Int, timeline: Str) -> Text {
  var ledger = Ledger.new(grace_frames), found = List<Episode>()
  for number, mark in timeline.bytes {
    if mark == 'x' { continue }
    found.append(ledger.record(number, if mark == '#' { Set.of([with_residue(1)]) } else { Set() }))
  }

  (found + ledger.unfinished())
    .map(episode => {
      start = if episode.cut_by_start { "<" } else { "" }
      end = if episode.cut_by_end { ">" } else { "" }
      "{start}{episode.first_frame}-{episode.last_frame}{end} ({episode.contact_frames})"
    })
    .join(", ")
}

test play {
  3, ""                        => ""
  3, "....."                   => ""
  3, "#"                       => "<0-0> (1)"
  3, "...#..#..."              => "3-6 (2)"
  3, "...#...#..."             => "3-3 (1), 7-7 (1)"
  3, "..#...#.."               => "<2-2 (1), 6-6> (1)"
  3, "...#.xx.#..."            => "3-8 (2)"
  3, "xx..#...#x.x."           => "<4-4 (1), 8-8> (1)"
  1, ".#xxx#."                 => "1-5 (2)"
  1, "#.##.#"                  => "<0-0 (1), 2-3 (2), 5-5> (1)"
  0, "#.##.#"                  => "<0-0 (1), 2-3 (2), 5-5> (1)"
  Int.max_value(), "..#....#." => "<2-7> (2)"
}

test "an episode is emitted as soon as the grace period has passed" {
  var ledger = Ledger.new(2)
  expect ledger.record(0, Set.of([with_residue(2), with_residue(1)])) == []
  expect ledger.record(1, Set()) == []
  expect ledger.record(2, Set()).map(episode => episode.contact.protein) == [1, 2]
  expect ledger.open.is_empty()
}

test "episodes and totals are sorted by ligand, then by protein, then by kind" {
  in_order = [
    Contact { ligand: 0, protein: 2, kind: :either },
    Contact { ligand: 0, protein: 10, kind: :direct },
    Contact { ligand: 0, protein: 10, kind: :bridged },
    Contact { ligand: 0, protein: 10, kind: :either },
    Contact { ligand: 3, protein: 1, kind: :bridged },
    Contact { ligand: 3, protein: 2, kind: :direct },
  ]

  var ledger = Ledger.new(1)
  expect ledger.record(0, Set.of(in_order.reversed())) == []
  expect ledger.unfinished().map(episode => episode.contact) == in_order
  expect ledger.record(1, Set()).map(episode => episode.contact) == in_order
  expect ledger.totals() == in_order.map(contact => Total { contact, frames: 1 })
}

// The model has all the frames in which a contact held, and cuts them at each long separation.
fn model_episodes(contact: Contact, held: [Int], frames: Int, grace: Int) -> List<Episode> {
  var pieces = List<List<Int>>()
  for at, frame in held {
    if at == 0 or not belong_together(held[at - 1], frame, grace) { pieces.push([]) }
    pieces[pieces.size - 1].push(frame)
  }

  pieces.map(piece => Episode {
    contact,
    first_frame: piece[0],
    last_frame: piece[piece.size - 1],
    contact_frames: piece.size,
    cut_by_start: belong_together(-1, piece[0], grace),
    cut_by_end: belong_together(piece[piece.size - 1], frames, grace),
  })
}

fn belong_together(earlier: Int, later: Int, grace: Int) -> Bool {
  separation = later - earlier - 1
  separation == 0 or separation < grace
}

type Residue = Int where 1 <= it <= 3
type Grace = Int where 0 <= it <= 5

fn check_against_model(run: [List<Residue>], grace: Int) {
  var ledger = Ledger.new(grace), found = List<Episode>()
  for number, residues in run {
    found.append(ledger.record(number, Set.of(residues.map(r => with_residue(r)))))
  }

  found.append(ledger.unfinished())

  var expected = List<Episode>(), totals = List<Total>()
  for residue in 1..=3 {
    contact = with_residue(residue)
    held = List.filled_by(run.size, frame => frame).filter(frame => run[frame].has(residue))
    expected.append(model_episodes(contact, held, run.size, grace))
    if held.size > 0 { totals.push(Total { contact, frames: held.size }) }
  }

  expect found.sorted_by(episode => episode.contact.protein) == expected
  expect ledger.totals() == totals
}

test "several contacts match a model that stores the run" (run: List<List<Residue>>, grace: Grace) {
  check_against_model(run, grace)
}

test "every run of ten frames matches the model" {
  grace = each(0..5)
  for pattern in 0..1024 {
    var run = List<List<Residue>>()
    for frame in 0..10 {
      run.push(if ((pattern >> frame) & 1) == 1 { [1] } else { [] })
    }

    check_against_model(run, grace)
  }
}
