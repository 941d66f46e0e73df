import time
import ./packets { bundle, bundle_at, message }

fn at(text: Str) -> Moment { time.parse(text) else panic("not a time") }

const noon = at("2027-01-06T12:00:00Z")

fn outline(packet: Packet) -> List<(Moment, Text)> {
  split(packet, noon).map(cue => (cue.due, cue.messages.map(it => it.address).join("")))
}

test "a time tag counts from 1900, and is never rounded down" {
  expect tag_time(0x83aa_7e80_0000_0000, noon) == Moment.epoch()
  expect tag_time(0x83aa_7e80_8000_0000, noon) == Moment.epoch() + 500ms
  expect tag_time(0x83aa_7e80_0000_0001, noon) == Moment.epoch() + 1us
  expect tag_time(0xffff_ffff_ffff_ffff, noon) == at("2036-02-07T06:28:16Z")
  expect tag_time(0x0000_0001_0000_0000, noon) == at("1900-01-01T00:00:01Z")
}

test "time tags go on working when their seconds wrap" {
  now = at(each("2036-02-07T06:28:00Z", "2050-01-01T00:00:00Z"))
  expect tag_time(0xffff_ffff_0000_0000, now) == at("2036-02-07T06:28:15Z")
  expect tag_time(0x0000_0001_0000_0000, now) == at("2036-02-07T06:28:17Z")
  expect tag_time(each(0, 1), now) < now
}

test "a low time tag changes its meaning a year before the wrap" {
  switch = at("2035-02-07T06:28:16Z")
  expect tag_time(0x0000_0001_0000_0000, switch - 1us) == at("1900-01-01T00:00:01Z")
  expect tag_time(0x0000_0001_0000_0000, switch) == at("2036-02-07T06:28:17Z")
  expect tag_time(0x7fff_ffff_0000_0000, switch) == at("2104-02-26T09:42:23Z")
  expect tag_time(0x8000_0000_0000_0000, switch) == at("1968-01-20T03:14:08Z")
}

test "a lone message and an immediate bundle are due at once" {
  expect outline(each(message("/a"), bundle([message("/a")]))) == [(tag_epoch, "/a")]
}

test "a nested bundle doesn't come between its parent's messages" {
  packet = bundle_at(noon, [message("/a"), bundle([message("/b")]), message("/c")])
  expect outline(packet) == [(noon, "/a/c"), (noon, "/b")]
}

test "a nested bundle waits for its own time, and for every bundle around it" {
  packet = bundle_at(noon, [
    bundle_at(noon + 5s, [message("/later"), bundle_at(noon + 1s, [message("/inside")])]),
    bundle_at(noon - 5s, [message("/earlier"), bundle_at(noon - 1s, [message("/inside")])]),
  ])
  expect outline(packet) == [
    (noon, ""),
    (noon + 5s, "/later"),
    (noon + 5s, "/inside"),
    (noon, "/earlier"),
    (noon, "/inside"),
  ]
}
