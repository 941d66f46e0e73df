// Checks a whole datagram against the wall, and turns it into jobs and a cancel. This changes
// nothing, so a packet that's refused leaves no trace.
part proofs/checks

import ./cues { cues_of }
import ./job { Job, requests_in, steps_in }
import ./meaning { is_valid, reaches_any }
import ./osc { Malformed, Message, Packet }
import ./pattern { BadPattern }
import ./roster { Group, max_projectors, nobody }
import ./schedule { Timed }
import ./show { any_cancels, are_sound_cancels, as_sent, is_acceptable, requests_for, total_asked }
import ./wall {
  BadArguments, Cancel, Command, Wall, addresses_of, is_cancel, readings_are_those_asked,
}

// So many read-backs fit in one datagram, whatever the names.
const max_readings = 512

pub data Checked<Sender> {
  jobs: List<Job<Sender>>,
  cancel: Cancel,
  unmatched: Text?,  // the first address that was meant for this server, but matches nothing
}

pub data BadPacket { reason: Text }

data TooManyReadings {}

table BadCancel | reason: Str {
  has_arguments | "cancel takes no arguments"
  is_for_later  | "a cancel can't be in a bundle for later"
}

pub fn check_datagram<Sender: Copy + Owned>(
  wall: Wall,
  bytes: [u8],
  sender: Sender,
  now: Moment,
) -> Checked<Sender> {
  check_packet(wall, osc.decode(bytes), sender, now) catch refusal {
    reason = match refusal {
      Malformed(malformed) => copy malformed.reason
      BadPattern(bad) => copy bad.reason
      BadArguments(bad) => "{bad.setting.name} takes {bad.setting.takes}"
      BadCancel(bad) => copy bad.reason
      TooManyReadings(_) => "it reads back more than {max_readings} settings"
    }

    fail BadPacket { reason }
  }
}

fn check_packet<Sender: Copy + Owned>(
  wall: Wall,
  packet: Packet,
  sender: Sender,
  now: Moment,
) -> Checked<Sender> {
  claim never panics except ["deep recursion"]  // which `osc.decode` keeps shallow
  spec addresses = addresses_of(wall.names())
  spec all = cues_of(packet, now)
  claim succeeds
    == (is_acceptable(packet, now, addresses) and are_sound_cancels(all, now, wall.names()))
  spec all_named = wall.names().filter(name => any_cancels(all, name))
  claim if succeeds {
    result.cancel.named == all_named and result.cancel.is_for(wall.names())
  }

  // Each cue becomes one job, with the same time and the same messages.
  claim if succeeds {
    identical(requests_in(result.jobs), requests_for(all, sender, addresses))
      and every job in result.jobs { job.is_for(wall.names()) }
  }

  var jobs = List<Job<Sender>>(), canceled = nobody, unmatched: Text? = none, readings = 0
  for _done, cue in cues.split(packet, now) {
    invariant show.are_acceptable(all[.._done], addresses)
    invariant readings == all[.._done].sum(it => total_asked(it.item, addresses))
    invariant identical(requests_in(jobs), requests_for(all[.._done], sender, addresses))
    invariant every job in jobs { job.is_for(wall.names()) }
    invariant are_sound_cancels(all[.._done], now, wall.names())
    invariant every place in 0..max_projectors {
      canceled.has(place)
        == (place < wall.names().size and any_cancels(all[.._done], wall.names()[place]))
    }

    spec earlier = readings
    spec canceled_earlier = canceled
    prove identical(all[_done].item, cue.messages) and all[_done].due == cue.due
    var commands = List<Command>()
    for _at, message in cue.messages {
      invariant every it in cue.messages[.._at] { is_valid(it, addresses) }
      invariant readings == earlier + total_asked(cue.messages[.._at], addresses)
        and readings <= 512
      invariant identical(
        steps_in(commands),
        as_sent(cue.messages[.._at].filter(it => reaches_any(it, addresses))),
      )
      invariant every command in commands { command.is_for(wall.names()) }
      invariant every it in cue.messages[.._at] {
        show.is_sound_cancel(it, cue.due <= now, wall.names())
      }

      invariant every place in 0..max_projectors {
        canceled.has(place)
          == (canceled_earlier.has(place)
            or (place < wall.names().size
              and any it in cue.messages[.._at] { meaning.cancels(it, wall.names()[place]) }))
      }

      proof asked_so_far(all, _done, _at, addresses)
      match take check_message(wall, message, is_due: cue.due <= now) {
        :command(command) => {
          proof readings_are_those_asked(command, wall.names())
          readings += command.readings()
          if readings > max_readings { fail TooManyReadings {} }
          commands.push(command)
        }
        :cancel(named) => canceled = canceled.plus(named)
        :no_match => if unmatched is none and is_meant_for_us(message) {
          unmatched = message.address
        }
      }
    }

    if not commands.is_empty() { jobs.push(Job { due: cue.due, commands, sender }) }
  }

  Checked { jobs, cancel: Cancel { targets: canceled, named: proof_only(all_named) }, unmatched }
}

// What one message comes to.
type Outcome = command(Command) | cancel(Group) | no_match

// `is_due` says whether the time of the message's bundle has come.
fn check_message(wall: Wall, message: Message, is_due: Bool) -> Outcome {
  if is_cancel(message) { return check_cancel(wall, message, is_due) }
  if wall.command(message) is some(command) { :command(command) } else { :no_match }
}

// A cancel that names no projector just matches nothing, whatever its arguments and its time.
fn check_cancel(wall: Wall, message: Message, is_due: Bool) -> Outcome {
  proved require is_cancel(message)

  named = wall.canceled_by(message)
  if named.is_empty() { return :no_match }
  if not message.arguments.is_empty() { fail BadCancel.has_arguments }
  if not is_due { fail BadCancel.is_for_later }
  :cancel(named)
}

// Other addresses get no warning. They belong to other devices, or are replies to our own errors.
fn is_meant_for_us(message: Message) -> Bool { message.address.starts_with("/projector") }
