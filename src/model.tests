// Plays random shows on a Receiver and on a slow model of the rules, which shares none of its code.
import ./backlog { Backlog }
import ./osc { Packet }
import ./packets { ask, bundle, bundle_at, cancel, message, move }
import ./receiver { Receiver }
import ./reply { Reply }
import ./saved { nothing_saved }
import ./wall { Wall }

table Target | pattern: Str  | places: List<Int> {
  left       | "left"        | [0]
  tops       | "top[1-2]"    | [1, 2]
  ends       | `{left,top2}` | [0, 2]
  everything | "*"           | [0, 1, 2]
  nothing    | "top"         | []
}

// A bundle's time is so many seconds from its arrival, or else "immediately".
type Offset = Int where -2 <= it <= 3
type Element = move(Target, u8) | ask(Target) | cancel(Target) | bundle(Offset?, List<Element>)
type Step = send(Element) | send_with_bad_message(Element) | pass_a_second

// A message with no x is a read-back.
data ModelMessage { places: List<Int>, x: F32? }
data ModelCue { second: Int, sender: Int, messages: List<ModelMessage>, cancels: List<Int> }
data Model { xs: List<F32> = [0.0, 0.0, 0.0], waiting: List<ModelCue> = [] }

// The sender of each reply, and its x values or its count.
type Content = xs(List<F32>) | canceled(Int)
type Readings = List<(Int, Content)>

const long_ago = -1000

fn count_readings(element: Element) -> Int {
  match element {
    :move(_, _) | :cancel(_) => 0
    :ask(target) => target.places.size
    :bundle(_, elements) => elements.sum(inner => count_readings(inner))
  }
}

fn Model.add(edit self, element: Element, not_before: Int, now: Int, sender: Int) {
  :bundle(offset, elements) =
    element else return @add(:bundle(none, [element]), long_ago, now, sender)

  second = if offset is some(seconds) and now + seconds > not_before {
    now + seconds
  } else {
    not_before
  }

  @waiting.push(ModelCue {
    second,
    sender,
    messages: elements.filter_map(it => match it {
      :move(target, x) => ModelMessage { places: target.places, x: F32(x) }
      :ask(target) => ModelMessage { places: target.places, x: none }
      else => none
    }),
    cancels: elements.flat_map(it => if it is :cancel(target) {
      copy target.places
    } else {
      List<Int>()
    }),
  })

  for inner in elements {
    if inner is :bundle(_, _) { @add(inner, second, now, sender) }
  }
}

fn Model.run(edit self, now: Int) -> Readings {
  var readings: Readings = []
  for cue in @waiting.filter(cue => cue.second <= now).sorted_by(cue => cue.second) {
    var values = List<F32>()
    for it in cue.messages {
      for place in it.places {
        if it.x is some(x) { @xs[place] = x } else { values.push(@xs[place]) }
      }
    }

    if not values.is_empty() { readings.push((cue.sender, :xs(values))) }
  }

  @waiting.retain(cue => cue.second > now)
  readings
}

// Returns none if the packet is refused.
fn cues_in(element: Element, now: Int, sender: Int) -> List<ModelCue>? {
  var arrived = Model {}
  arrived.add(element, long_ago, now, sender)
  cancels_later = arrived.waiting.any(cue => cue.second > now and not cue.cancels.is_empty())
  if cancels_later or count_readings(element) > 512 { none } else { arrived.waiting }
}

// Nothing that's waiting is due. Returns the /canceled, if there is one.
fn Model.receive(edit self, element: Element, now: Int, sender: Int) -> Readings {
  cues = cues_in(element, now, sender) else return []
  named = cues.flat_map(cue => cue.cancels)
  var affected = 0
  for edit cue in @waiting {
    for edit it in cue.messages {
      if it.x is not none and it.places.any(place => named.has(place)) {
        affected += 1
        it.places.retain(place => not named.has(place))
      }
    }
  }

  @waiting.append(cues)
  if named.is_empty() { [] } else { [(sender, :canceled(affected))] }
}

fn moment(second: Int) -> Moment { Moment.from_seconds(1_800_000_000 + second) }

fn packet(element: Element, now: Int) -> Packet {
  match element {
    :move(target, x) => move(target.pattern, F32(x))
    :ask(target) => ask(target.pattern)
    :cancel(target) => cancel(target.pattern)
    :bundle(offset, elements) => {
      packets = elements.map(inner => packet(inner, now))
      if offset is some(seconds) {
        bundle_at(moment(now + seconds), packets)
      } else {
        bundle(packets)
      }
    }
  }
}

fn readings_in(replies: [Reply<Int>]) -> Readings {
  replies.filter(reply => reply.messages[0].address != "/error").map(reply => {
    if reply.messages is [only] and only.address == "/canceled" {
      [:int(count)] = only.arguments else panic("not a count")
      return (reply.to, Content.canceled(count))
    }

    values = reply.messages.map(reading => {
      [:float(x), _] = reading.arguments else panic("not a position")
      x
    })

    (reply.to, Content.xs(values))
  })
}

test "a receiver agrees with the model" (steps: List<Step>) {
  var receiver = Receiver<Int>(Wall(["left", "top1", "top2"])), model = Model {}, now = 0
  for sender, step in steps + List.filled(3, Step.pass_a_second) {
    var at_once: Readings = []
    replies = match step {
      :send(element) => {
        at_once = model.receive(element, now, sender)
        receiver.receive(osc.encode(packet(element, now)), sender, moment(now))
      }
      :send_with_bad_message(element) => {
        bad = message("/projector/left/position", [:int(1)])
        receiver.receive(osc.encode(bundle([packet(element, now), bad])), sender, moment(now))
      }
      :pass_a_second => {
        now += 1
        receiver.run_due(moment(now))
      }
    }

    expect readings_in(replies) == at_once + model.run(now)
    expect receiver.wall.projectors.map(projector => projector.grid.x) == model.xs
  }

  expect receiver.next_time() is none
}

// With saving, the wall is any of these names, in any order.
const all_names: List<Text> = ["left", "top1", "top2"]

table Lineup | places: List<Int> {
  usual      | [0, 1, 2]
  shuffled   | [2, 0, 1]
  no_top1    | [2, 0]
  only_top1  | [1]
}

type LongStep = send(Element) | pass_a_second | set_clock_back | save | crash(Lineup)

// A move's places are those in `all_names`, whatever the wall's order.
data ModelMove { places: List<Int>, x: F32 }
data KeptCue { second: Int, moves: List<ModelMove> }
data KeptModel { xs: List<F32> = [0.0, 0.0, 0.0], waiting: List<KeptCue> = [] }

fn KeptModel.add(edit self, element: Element, now: Int) {
  cues = cues_in(element, now, 0) else return
  @keep_only(place => not cues.any(cue => cue.cancels.has(place)))
  for cue in cues {
    moves = cue.messages.filter_map(it => it.x.map(x => ModelMove { places: it.places, x }))
    @waiting.push(KeptCue { second: cue.second, moves })
  }
}

fn KeptModel.keep_only(edit self, stays: fn(Int) -> Bool) {
  for edit cue in @waiting {
    for edit it in cue.moves { it.places.retain(stays) }
  }
}

fn KeptModel.run(edit self, now: Int) {
  for cue in @waiting.filter(cue => cue.second <= now).sorted_by(cue => cue.second) {
    for it in cue.moves {
      for place in it.places { @xs[place] = it.x }
    }
  }

  @waiting.retain(cue => cue.second > now)
}

fn wall_of(lineup: Lineup) -> Wall { Wall(lineup.places.map(place => all_names[place])) }

test "through saves, crashes and changed walls, a receiver agrees with the model" (
  steps: List<LongStep>,
) {
  var lineup = Lineup.usual, kept = nothing_saved.fitted_to(wall_of(lineup)), unsaved = Backlog()
  var receiver = Receiver.resume(wall_of(lineup), kept, 0), now = 0
  var model = KeptModel {}, saved_model = KeptModel {}
  ending: List<LongStep> = [:save, :crash(:usual)]
  for step in steps + ending + List.filled(steps.size + 3, LongStep.pass_a_second) {
    match step {
      :send(element) => {
        if count_readings(element) > 512 { continue }
        model.run(now)
        model.add(element, now)
        model.keep_only(place => lineup.places.has(place))
        model.run(now)
        _ = receiver.receive(osc.encode(packet(element, now)), 0, moment(now))
      }
      :pass_a_second => {
        now += 1
        model.run(now)
        _ = receiver.run_due(moment(now))
      }
      :set_clock_back => now -= 1
      :save => {
        replace(edit unsaved, Backlog()).apply_to(edit kept)
        saved_model = model
      }
      :crash(next) => {
        (lineup, unsaved) = (next, Backlog())
        kept = (saved.decode(kept.encode()) else panic("damaged")).fitted_to(wall_of(lineup))
        receiver = Receiver.resume(wall_of(lineup), kept, 0)
        saved_model.keep_only(place => lineup.places.has(place))
        model = saved_model
      }
    }

    events = receiver.take_journal()
    if not events.is_empty() {
      unsaved.note(events, receiver.wall.projectors.map(it => it.grid))
    }

    expect receiver.wall.projectors.map(it => it.grid.x) == lineup.places.map(at => model.xs[at])
  }

  expect receiver.next_time() is none
}
