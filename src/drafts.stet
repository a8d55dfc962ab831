// A layout that the search is working on. A change rescores only the racks and ties that it
// touches.
import ./fittings { Choice, Fitter, Fitting }
import ./plans { Placement }
import ./rooms { DeviceId, Feed, RackId, Room }
import ./routes { Routes }
import ./scores { Fault, Score }
import ./ties { End, Tie, Verdict }

pub data Change { id: DeviceId, choice: Choice }

pub type Draft {
  pub readonly room: read Room,
  pub readonly routes: Routes,
  fitters: List<Fitter>,
  all_ties: List<Tie>,
  ties_of: List<List<Int>>,  // by device
  pub readonly choices: List<Choice>,

  // The rest follows from the choices.
  pub readonly members: List<List<DeviceId>>,  // by rack
  pub readonly placements: List<Placement>,
  pub readonly score: Score = Score {},
  racks: List<Fitting>,
  verdicts: List<Verdict>,
  feed_loads: [Int; 2] = [0, 0],
}

pub fn Draft.new(room: Room, choices: [Choice]) -> Draft {
  all_ties = ties.ties_in(room)
  var draft = Draft {
    room,
    routes: Routes(room),
    fitters: room.rack_ids().map(rack => Fitter(room, rack)),
    all_ties,
    ties_of: List.filled(room.devices.size, List<Int>()),
    choices,
    members: room.rack_ids().map(rack => room.device_ids().filter(id => choices[id].rack == rack)),
    placements: room.devices.map(device => Placement { spot: device.spot_at(0, 1) }),
    racks: List.filled(room.racks.size, Fitting {}),
    verdicts: List.filled(all_ties.size, Verdict {}),
  }

  for index, tie in all_ties {
    draft.ties_of[tie.from].push(index)
    draft.ties_of[tie.to].push(index)
  }

  for id in room.device_ids() { draft.add_load(id, room.devices[id].power) }
  draft.rescore(room.rack_ids(), room.device_ids())
  draft
}

// Makes the changes, and returns the changes that would undo them.
pub fn Draft.apply(edit self, changes: [Change]) -> List<Change> {
  undo = changes.map(change => Change { id: change.id, choice: @choices[change.id] })
  var touched = List<RackId>()
  for change in changes {
    touched.push_unique(@choices[change.id].rack)
    touched.push_unique(change.choice.rack)
    @choose(change.id, change.choice)
  }

  @rescore(touched, changes.map(change => change.id))
  undo
}

fn Draft.choose(edit self, id: DeviceId, choice: Choice) {
  power = @room.devices[id].power
  @add_load(id, -power)
  @members[@choices[id].rack].retain(member => member != id)
  @choices[id] = choice
  @members[choice.rack].push(id)
  @add_load(id, power)
}

// Adds to the load of each feed that the device is plugged into.
fn Draft.add_load(edit self, id: DeviceId, watts: Int) {
  for feed in Feed.all {
    if @choices[id].hookup.on(feed) is none { continue }
    before = @feed_verdict(feed)
    @feed_loads[Int(feed)] += watts
    @score.replace_part(before.score(), @feed_verdict(feed).score())
  }
}

fn Draft.feed_verdict(self, feed: Feed) -> Verdict {
  excess = @feed_loads[Int(feed)] - @room.capacity(feed)
  Verdict { fault: if excess > 0 { :feed_overloaded(feed, excess) } else { none } }
}

// Refits the racks, and then judges the ties of the changed devices and of any that they displaced.
fn Draft.rescore(edit self, touched: [RackId], take changed: List<DeviceId>) {
  for rack in touched {
    fitting = @fitters[rack].fit(@room, @choices, @members[rack])
    for each in fitting.mounted {
      if each.placement.spot != @placements[each.id].spot { changed.push(each.id) }
      @placements[each.id] = each.placement
    }

    @score.replace_part(@racks[rack].score, fitting.score)
    @racks[rack] = fitting
  }

  for id in changed {
    for index in @ties_of[id] {
      tie = @all_ties[index]
      verdict = tie.judge(@room, @routes, @end(tie.from), @end(tie.to))
      @score.replace_part(@verdicts[index].score(), verdict.score())
      @verdicts[index] = verdict
    }
  }
}

fn Draft.end(self, id: DeviceId) -> End {
  End { spot: @placements[id].spot, hookup: @choices[id].hookup }
}

pub fn Draft.faults(self) -> List<Fault> {
  verdicts = Feed.all.map(feed => @feed_verdict(feed)) + @verdicts
  @racks.flat_map(fitting => fitting.faults) + verdicts.filter_map(verdict => verdict.fault)
}
