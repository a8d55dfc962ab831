// Saves random rooms, changes them and plans them again, and compares the results with a model's.
import random
import ./keeping
import ./planner { NoPlan }
import ./printouts { cut_at, heading, read_printout }
import ./random_changes {
  forget_some_connectors, from_memory, misrecord, replace_and_unlink, rewire, tighten,
}
import ./random_rooms { random_room }
import ./read_back
import ./record_lines {
  Words, is_as_long, lines_of, text_of, things, with_connector, without_connector,
}
import ./records
import ./refit_model { Outcome, check_outcome, first_clash }
import ./report { Changes }
import ./rooms { Room }

fn first_record(room: Room) -> List<Words>? {
  plan = planner.plan_room(room) catch _ { return none }
  lines_of(records.record_of(room, plan))
}

fn plan_again(room: Room, record: [Words], seed: Int) -> Outcome {
  refit = keeping.keep(room, text_of(record))
  plan = planner.plan_room(refit.room, seed)
  text = report.render(refit.room, plan, Changes { taken_out: refit.taken_out })
  (layout, changes) = cut_at(text, "Take out")
  (taken_out, rest) = cut_at(changes, "Put in")
  (put_in, shopping) = cut_at(rest, "Shopping list")
  shopping_heading = heading("Shopping list")
  printout = read_printout("{layout}{shopping_heading}{shopping}")
  read_back.check_layout(room, plan, printout)
  saved = lines_of(records.record_of(refit.room, plan))

  reusing =
    report.render(refit.room, plan, Changes { taken_out: refit.taken_out, is_reusing: true })
  (unchanged, ending) = cut_at(reusing, "Reuse")
  (reused, shorter) = cut_at(ending, "Shopping list")
  expect "{unchanged}{shopping_heading}{shopping}" == text
  Outcome {
    taken_out: lines_of(taken_out),
    put_in: lines_of(put_in),
    saved,
    printout,
    reused: lines_of(reused),
    reusing_printout: read_printout("{layout}{shopping_heading}{shorter}"),
  }
}

test "keeping a record just saved changes nothing, with any seed" (
  seed: Int,
  other: Int,
  is_sold_out: Bool,
) {
  var room = random_room(seed)
  plan = planner.plan_room(room) catch _ { return }
  record = records.record_of(room, plan)
  if is_sold_out { room.stock = Map() }
  expect planner.plan_room(keeping.keep(room, record).room, other) == plan

  outcome = plan_again(room, lines_of(record), other)
  expect outcome.taken_out == [] and outcome.put_in == [] and outcome.saved == lines_of(record)
  expect outcome.printout.purchases == [] and outcome.printout.noted_racks == []
}

// In each of these, some devices are replaced and some links are dropped.
type Trial =
  | plain
  | few_lengths  // every connector has the same few, so unlike cables are often equally long
  | rewired      // the stock is like that too, and connectors and ports trade places

fn checked_change(seed: Int, trial: Trial) -> Outcome? {
  var rng = random.new(seed), room = random_room(seed)
  if trial is :few_lengths | :rewired {
    for connector in room.stock.keys() { room.stock[connector] = [1000, 2500, 15_000] }
  }

  var record = from_memory(edit rng, room, try first_record(room))
  built = copy room
  replace_and_unlink(edit rng, edit room)

  // Only a line that names its connector can be trusted once the sockets have changed.
  match trial {
    :plain | :few_lengths => forget_some_connectors(edit rng, edit record)
    :rewired => rewire(edit rng, edit room)
  }

  outcome = plan_again(room, record, seed)
  check_outcome(built, room, record, outcome)
  outcome
}

fn sample_outcomes(trial: Trial) -> List<Outcome> {
  List.filled_by(20, seed => seed).filter_map(seed => checked_change(seed, trial))
}

test "taking out and putting in what's listed turns the old record into the new" (seed: Int) {
  _ = checked_change(seed, :plain)
}

test "random changes keep, take out and put in every kind of thing" {
  outcomes = sample_outcomes(:plain)
  for kind in ["mounted", "cord", "cable"] {
    expect outcomes.any(each => {
      each.taken_out.any(words => words[0] == kind)
        and 0
          < each.put_in.count(words => words[0] == kind)
          < each.saved.count(words => words[0] == kind)
    })
  }
}

test "what's put in is reused if it can be, and otherwise bought" (seed: Int) {
  _ = checked_change(seed, :few_lengths)
}

test "random changes reuse cords and cables, and pass over some of the right length" {
  outcomes = sample_outcomes(:few_lengths)
  for kind in ["cord", "cable"] {
    expect outcomes.any(each => each.reused.count(words => words[0] == kind) >= 2)
  }

  expect outcomes.any(each => {
    reused = text_of(each.reused)
    left = each.taken_out.filter(words => not reused.contains(words.join(" ")))
    bought = each.put_in.filter(words => not reused.contains(words.join(" ")))
    left.any(spare => bought.any(words => is_as_long(spare, words)))
  })
}

test "whatever happens to the sockets, what's kept or reused plugs in" (seed: Int) {
  _ = checked_change(seed, :rewired)
}

test "rewired rooms lose cords and cables from devices that stay, and reuse some of them" {
  outcomes = sample_outcomes(:rewired)
  for kind in ["cord", "cable"] {
    expect outcomes.any(each => {
      gone = each.taken_out.filter(words => words[0] == "mounted").map(words => words[1])
      each.reused.any(words => words[0] == kind and not words[1..3].any(name => gone.has(name)))
    })
  }
}

// Returns whether it's refused. The planner panics if a plan fails the safety check.
fn is_refused_when_disturbed(seed: Int) -> Bool {
  var rng = random.new(seed), room = random_room(seed)
  saved = first_record(room) else return false

  // A cord that named its plug would be replaced if its device got another.
  var record = saved.map(words => without_connector(words))
  at = rng.below(record.size)
  if rng.chance(0.5) {
    tighten(edit rng, edit room)
  } else {
    misrecord(edit rng, room, edit record[at])
  }

  if first_clash(record) is some(clash) {
    expect keeping.keep(room, text_of(record)) fails mistake and mistake == clash
    return true
  }

  outcome = plan_again(room, record, seed) catch NoPlan.impossible(_) { return true }
  expect outcome.taken_out == []
    and outcome.put_in == []
    and things(outcome.saved) == things(record.map(words => with_connector(room, words)))
  false
}

test "with nothing new, a room is kept whole or refused before any search" (seed: Int) {
  _ = is_refused_when_disturbed(seed)
}

test "disturbed rooms get both answers" {
  expect 8 <= List.filled_by(40, seed => seed).count(seed => is_refused_when_disturbed(seed)) <= 28
}
