// Plays random shows on a Receiver and on a slow model of the rules, which shares none of its code.
import ./osc { Packet }
import ./packets { ask, bundle, bundle_at, message, move }
import ./receiver { Receiver, Reply }
import ./wall { Wall }

table Target | pattern: Str  | places: List<Int> {
  left       | "left"        | [0]
  tops       | "top[1-2]"    | [1, 2]
  ends       | `{left,top2}` | [0, 2]
  everything | "*"           | [0, 1, 2]
  nothing    | "top"         | []
}

// A bundle's time is so many seconds from its arrival, or else "immediately".
type Offset = Int where -2 <= it <= 3
type Element = move(Target, u8) | ask(Target) | bundle(Offset?, List<Element>)
type Step = send(Element) | send_with_bad_message(Element) | pass_a_second

data ModelCue { second: Int, sender: Int, messages: List<Element> }
data Model { xs: List<F32> = [0.0, 0.0, 0.0], waiting: List<ModelCue> = [] }

// The sender and the x values of each reply.
type Readings = List<(Int, List<F32>)>

const long_ago = -1000

fn count_readings(element: Element) -> Int {
  match element {
    :move(_, _) => 0
    :ask(target) => target.places.size
    :bundle(_, elements) => elements.sum(inner => count_readings(inner))
  }
}

fn Model.add(edit self, element: Element, not_before: Int, now: Int, sender: Int) {
  :bundle(offset, elements) =
    element else return @waiting.push(ModelCue { second: long_ago, sender, messages: [element] })

  second = if offset is some(seconds) and now + seconds > not_before {
    now + seconds
  } else {
    not_before
  }

  @waiting.push(ModelCue {
    second,
    sender,
    messages: elements.filter(it => it is not :bundle(_, _)),
  })

  for inner in elements {
    if inner is :bundle(_, _) { @add(inner, second, now, sender) }
  }
}

fn Model.run(edit self, now: Int) -> Readings {
  var readings: Readings = []
  for cue in @waiting.filter(cue => cue.second <= now).sorted_by(cue => cue.second) {
    var values = List<F32>()
    for element in cue.messages {
      if element is :move(target, x) {
        for place in target.places { @xs[place] = F32(x) }
      }

      if element is :ask(target) {
        for place in target.places { values.push(@xs[place]) }
      }
    }

    if not values.is_empty() { readings.push((cue.sender, values)) }
  }

  @waiting.retain(cue => cue.second > now)
  readings
}

fn moment(second: Int) -> Moment { Moment.from_seconds(1_800_000_000 + second) }

fn packet(element: Element, now: Int) -> Packet {
  match element {
    :move(target, x) => move(target.pattern, F32(x))
    :ask(target) => ask(target.pattern)
    :bundle(offset, elements) => {
      packets = elements.map(inner => packet(inner, now))
      if offset is some(seconds) {
        bundle_at(moment(now + seconds), packets)
      } else {
        bundle(packets)
      }
    }
  }
}

fn readings_in(replies: [Reply<Int>]) -> Readings {
  replies.filter(reply => reply.messages[0].address != "/error").map(reply => {
    values = reply.messages.map(reading => {
      [:float(x), _] = reading.arguments else panic("not a position")
      x
    })

    (reply.to, values)
  })
}

test "a receiver agrees with the model" (steps: List<Step>) {
  var receiver = Receiver<Int>(Wall(["left", "top1", "top2"])), model = Model {}, now = 0
  for sender, step in steps + List.filled(3, Step.pass_a_second) {
    replies = match step {
      :send(element) => {
        if count_readings(element) <= 512 { model.add(element, long_ago, now, sender) }
        receiver.receive(osc.encode(packet(element, now)), sender, moment(now))
      }
      :send_with_bad_message(element) => {
        bad = message("/projector/left/position", [:int(1)])
        receiver.receive(osc.encode(bundle([packet(element, now), bad])), sender, moment(now))
      }
      :pass_a_second => {
        now += 1
        receiver.run_due(moment(now))
      }
    }

    expect readings_in(replies) == model.run(now)
    expect receiver.wall.projectors.map(projector => projector.grid.x) == model.xs
  }

  expect receiver.next_time() is none
}
