// Looks for a good layout by simulated annealing, one goal at a time. Nothing here is trusted,
// since the planner checks the result.
import ./drafts { Change, Draft }
import ./lowering
import ./measures
import ./moves { Move, Mover, pick }
import ./rooms { Room }
import ./scores { Goal, Score }

pub type Effort = Int where 1 <= it <= measures.max_number

// These keep each rack filled from the bottom, heaviest first.
const orderly_moves: List<Move> = [
  :relocate,
  :relocate,
  :trade,
  :trade,
  :trade,
  :swap_racks,
  :replug,
  :replug,
]

const all_moves: List<Move> =
  orderly_moves + [:reorder, :reorder, :reorder, :lift, :lift, :hoist, :settle]

// The temperature falls from `hot` to `cold`, which are in the goal's own units.
type Stage { goal: Goal, moves: List<Move>, hot: F64, cold: F64 }

// Cool stages come first, since they keep the starting groups together. Hot ones break them up.
const cool_repairs: List<Stage> = [
  Stage { goal: :faults, moves: orderly_moves, hot: 8.0, cold: 2.0 },
  Stage { goal: :faults, moves: all_moves, hot: 8.0, cold: 2.0 },
]

const hot_repairs: List<Stage> = [
  Stage { goal: :faults, moves: orderly_moves, hot: 80.0, cold: 2.0 },
  Stage { goal: :faults, moves: all_moves, hot: 80.0, cold: 2.0 },
]

const improvements: List<Stage> = [
  Stage { goal: :disorder, moves: all_moves, hot: 30_000.0, cold: 100.0 },
  Stage { goal: :distance, moves: orderly_moves, hot: 6000.0, cold: 400.0 },
  Stage { goal: :distance, moves: orderly_moves, hot: 800.0, cold: 50.0 },
]

const steps_per_device = 1000

// Each round is another chance to leave a layout that almost works, but never will.
const hot_rounds = 4

// Returns the best layout that it finds, which may still have faults.
pub fn best_draft(room: Room, seed: Int, effort: Effort) -> Draft {
  var mover = Mover(room, seed)
  var draft = Draft(room, mover.first_choices(room))
  steps = effort * steps_per_device * room.devices.size
  for stage in cool_repairs { anneal(edit draft, edit mover, stage, steps) }
  for _ in 0..hot_rounds {
    for stage in hot_repairs { anneal(edit draft, edit mover, stage, steps) }
  }

  if draft.score.faults > 0 { return draft }

  for stage in improvements { anneal(edit draft, edit mover, stage, steps) }

  // Only real gains are kept at the end, so equal devices aren't shuffled for nothing.
  for _ in 0..steps / 4 {
    try_moves(edit draft, edit mover, all_moves, (before, after) => after < before)
  }

  lowering.lower_devices(edit draft)
  draft
}

// Leaves the draft at the best layout that it passed through.
fn anneal(edit draft: Draft, edit mover: Mover, stage: Stage, steps: Int) {
  var best = copy draft.choices, best_score = draft.score
  for step in 0..steps {
    if best_score.of(stage.goal) == 0 { break }
    temperature = stage.hot * (stage.cold / stage.hot).pow(F64(step) / F64(steps))
    tolerance = -temperature * (1.0 - mover.rng.float()).ln()
    try_moves(
      edit draft,
      edit mover,
      stage.moves,
      (before, after) => is_tolerable(before, after, stage.goal, tolerance),
    )
    if draft.score < best_score {
      best = draft.choices
      best_score = draft.score
    }
  }

  _ = draft.apply(draft.room.device_ids().map(id => Change { id, choice: best[id] }))
}

// A more important goal is never given up for this one, and less important ones don't count yet.
fn is_tolerable(before: Score, after: Score, goal: Goal, tolerance: F64) -> Bool {
  for earlier in Goal.all[..Int(goal)] {
    if after.of(earlier) != before.of(earlier) { return after.of(earlier) < before.of(earlier) }
  }

  F64(after.of(goal) - before.of(goal)) <= tolerance
}

// Makes one move, or sometimes several, since in a tight room the way from one sound layout to the
// next may lead through a faulty one. They're undone unless they should be kept.
fn try_moves(
  edit draft: Draft,
  edit mover: Mover,
  allowed: [Move],
  should_keep: fn(Score, Score) -> Bool,
) {
  before = draft.score
  var undo = List<Change>(), id = mover.rng.below(draft.choices.size)
  loop {
    move = pick(edit mover.rng, allowed)
    undo = draft.apply(mover.propose(draft, move, id)) + undo
    if mover.rng.chance(0.7) { break }
    if mover.rng.chance(0.7) { id = mover.rng.below(draft.choices.size) }
  }

  if not should_keep(before, draft.score) { _ = draft.apply(undo) }
}
