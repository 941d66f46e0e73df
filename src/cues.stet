// Splits a packet into cues, and works out when each is due.
import ./osc { Bundle, Message, Packet }
import ./schedule { Timed }

// A lone message, or a bundle's own messages. They run in order, with nothing between them.
pub data Cue { due: Moment, messages: List<Message> }

// Time tags count from the start of 1900. Whatever is to run at once is due then.
const tag_epoch = Moment.from_seconds(-2_208_988_800)

// Their seconds wrap around in February 2036, and this is a year before.
const near_the_wrap = Moment.from_seconds(2_054_442_496)

// The time that a tag gives, in 2^-32 seconds since the start of 1900.
spec fn ticks_in(tag: u64, now: Moment) -> Int {
  if now >= near_the_wrap and tag < 1 << 63 { tag + (1 << 64) } else { tag }
}

// A time tag has 32 bits of seconds and 32 of a fraction, which is rounded up so as not to be
// early.
pub fn tag_time(tag: u64, now: Moment) -> Moment {
  // The result is never before the time that the tag gives. Both sides are in 2^-32 microseconds.
  claim tag <= osc.immediately
    or (result.micros() - tag_epoch.micros()) * (1 << 32) >= tag * 1_000_000

  // It's the very first microsecond that isn't early, on either side of the wrap.
  claim tag <= osc.immediately
    or result.micros() - tag_epoch.micros() == (ticks_in(tag, now) * 1_000_000).ceil_div(1 << 32)

  // "Immediately" is due whatever the clock says, from 1900 on.
  claim if tag <= osc.immediately { result == tag_epoch }

  if tag <= osc.immediately { return tag_epoch }

  seconds = Int(tag >> 32)
  micros = (Int(tag & 0xffff_ffff) * 1_000_000).ceil_div(1 << 32)
  has_wrapped = now >= near_the_wrap and seconds < 1 << 31
  tag_epoch + (if has_wrapped { seconds + (1 << 32) } else { seconds }) * 1s + micros * 1us
}

// The tag that a sender writes for a time, by the definition in OSC 1.0.
spec fn tag_for(meant: Moment) -> Int {
  ((meant.micros() + 2_208_988_800_000_000) * (1 << 32)).floor_div(1_000_000).floor_mod(1 << 64)
}

// A cue is due at the very microsecond that its sender meant, if that's from 1970 to 2100 and at
// most a year ahead. The instant of the wrap is left out, since its tag is 0.
pub proof fn a_cue_is_due_when_it_was_meant(meant: Moment, tag: u64, now: Moment) {
  require Moment.epoch() <= meant <= Moment.from_seconds(4_102_444_800)
  require meant <= now + 365 * 24h
  require tag == tag_for(meant), meant != Moment.from_seconds(2_085_978_496)
  claim tag_time(tag, now) == meant
}

// A bundle's cue comes before those of the bundles inside it, which keep the packet's order.
pub fn split(packet: Packet, now: Moment) -> List<Cue> {
  claim identical(timed(result), cues_of(packet, now))

  match packet {
    :message(message) => [Cue { due: tag_epoch, messages: [message] }]
    :bundle(bundle) => split_bundle(bundle, tag_epoch, now)
  }
}

spec fn own_messages(elements: [Packet]) -> [Message] {
  last = elements.last() else return []
  earlier = own_messages(elements[..elements.size - 1])
  if last is :message(message) { earlier + [message] } else { earlier }
}

// A cue for each bundle among the elements, at any depth, in the packet's order.
spec fn nested_cues(elements: [Packet], parent_due: Moment, now: Moment) -> [Timed<List<Message>>] {
  claim every cue in result { cue.due >= parent_due }

  last = elements.last() else return []
  earlier = nested_cues(elements[..elements.size - 1], parent_due, now)
  :bundle(inner) = last else return earlier
  due = max(tag_time(inner.time_tag, now), parent_due)
  earlier
    + [Timed { due, item: own_messages(inner.elements) }]
    + nested_cues(inner.elements, due, now)
}

pub spec fn cues_of(packet: Packet, now: Moment) -> [Timed<List<Message>>] {
  match packet {
    :message(message) => [Timed { due: tag_epoch, item: [message] }]
    :bundle(_) => nested_cues([packet], tag_epoch, now)
  }
}

pub spec fn timed(cues: [Cue]) -> [Timed<List<Message>>] {
  cues.map(cue => Timed<List<Message>> { due: cue.due, item: cue.messages })
}

fn split_bundle(bundle: Bundle, parent_due: Moment, now: Moment) -> List<Cue> {
  // The first cue has all of the bundle's own messages, in order, and no others.
  claim result.size > 0 and identical(result[0].messages, own_messages(bundle.elements))

  // Nothing in the bundle, at any depth, is due before the bundle's time or its parent's.
  claim every cue in result {
    cue.due >= tag_time(bundle.time_tag, now) and cue.due >= parent_due
  }

  // Each bundle inside it keeps its own time and its own messages.
  claim identical(timed(result[1..]), nested_cues(bundle.elements, result[0].due, now))

  // It doesn't wait for the bundles inside it.
  claim result[0].due == tag_time(bundle.time_tag, now) or result[0].due == parent_due

  due = max(tag_time(bundle.time_tag, now), parent_due)
  var messages = List<Message>(), nested = List<Cue>()
  for element in bundle.elements {
    match element {
      :message(message) => messages.push(message)
      :bundle(inner) => nested.append(split_bundle(inner, due, now))
    }
  }

  [Cue { due, messages }] + nested
}
