#!/usr/bin/env python3
"""Drives the built server over real sockets, with OSC that's encoded without any of its code."""
import contextlib
import os
import random
import resource
import select
import signal
import socket
import struct
import subprocess
import tempfile
import time

PORT = int(os.environ["PORT"])
MAX_DATAGRAM = 65507
LONGEST_NAMES = [f"{i:032}" for i in range(64)]
MAX_DELAY = 0.03  # in seconds, that one packet may cause. It leaves room for a slow machine.
MAX_BURST_DELAY = 0.05  # that a burst of cancels may cause
SHORT_NAMES = [f"p{i}" for i in range(64)]


# Packets

def string(text):
    return text.encode() + bytes(4 - len(text) % 4)


def message(address, *arguments):
    tags, values = ",", b""
    for argument in arguments:
        tag = {int: "i", float: "f", str: "s"}[type(argument)]
        tags += tag
        values += string(argument) if tag == "s" else struct.pack(">" + tag, argument)
    return string(address) + string(tags) + values


def bundle(elements, at=None):
    tag = 1 if at is None else int((at + 2208988800) * 2**32)
    sized = (struct.pack(">i", len(element)) + element for element in elements)
    return b"#bundle\0" + struct.pack(">Q", tag) + b"".join(sized)


def fullest_bundle(element, at=None):
    return bundle([element] * ((MAX_DATAGRAM - 16) // (4 + len(element))), at)


def cancel(name):
    return message(f"/projector/{name}/cancel")


def for_later(elements):
    return bundle(elements, at=time.time() + 3600)


def one_after_another(changes):
    """A cue for each change, with a time of its own, over an hour ahead."""
    later = time.time() + 3700
    return [bundle([change], at=later + i / 100) for i, change in enumerate(changes)]


def largest_show():
    """100,000 cues, which each set three settings of every projector."""
    return [for_later([message("/*/*/[srv]*", 1)])] * 100_000


# Running a server, and talking to it

def command_for(names):
    return [os.environ["PROGRAM"], "--listen", f"127.0.0.1:{PORT}", *names]


def connect():
    painter = socket.socket(socket.AF_INET, socket.SOCK_DGRAM)
    painter.settimeout(20)
    painter.connect(("127.0.0.1", PORT))
    return painter


@contextlib.contextmanager
def started(words):
    """Gives a server and a painter, and kills the server afterward."""
    with subprocess.Popen(command_for(words), stdout=subprocess.PIPE) as server, connect() as painter:
        try:
            assert server.stdout.readline().startswith(b"listening on")
            yield server, painter
        finally:
            server.kill()


def run(words, check, stop=signal.SIGTERM):
    with started(words) as (server, painter):
        check(painter)
        server.send_signal(stop)
        assert server.wait(20) == 0


def ask(painter, packet):
    painter.send(packet)
    return painter.recv(65536)


def catch_up(painter):
    """Returns once the server has handled all that was sent. An error doesn't wait for the disk."""
    address = "/projector/none/scale"
    assert ask(painter, message(address)) == message("/error", f"nothing matches {address}")


def fill_room(painter, cues):
    """Sends the cues, as many to a packet as fit. Fails if any packet gets an error."""
    each = (MAX_DATAGRAM - 16) // (4 + max(map(len, cues)))
    for i in range(0, len(cues), each):
        painter.send(bundle(cues[i:i + each]))
        catch_up(painter)


def delay_behind(sends, painter, probe=catch_up):
    """Sends each (sender, packet) without a pause. Returns how long the painter's probe waited."""
    start = time.monotonic()
    for sender, packet in sends:
        sender.send(packet)
    probe(painter)
    return time.monotonic() - start


def is_ever_prompt(measure_delay, limit=MAX_DELAY):
    """A busy machine can spoil one try, but slow code spoils them all."""
    return any(measure_delay() < limit for _ in range(10))


# Everyday use

def check_reading_back(painter):
    painter.send(message("/projector/left/position", 120, -4.5))
    reply = ask(painter, message("/projector/left/position"))
    assert reply == message("/projector/left/position", 120.0, -4.5), reply


def check_timing(painter):
    scale = "/projector/left/scale"
    due = time.time() + 0.3
    painter.send(bundle([message(scale, 9)], at=due + 3600))
    painter.send(bundle([bundle([message("/projector/*/scale", 2), message(scale)])], at=due))
    assert painter.recv(65536) == message(scale, 2.0)
    late = time.time() - due
    print(f"a timed cue's reply came {late * 1000:.1f} ms after its time")
    assert 0 <= late < 5


def check_many_painters(_):
    painters = [connect() for _ in range(50)]
    address = "/projector/left/position"
    for turn in range(100):
        for i, painter in enumerate(painters):
            painter.send(bundle([message(address, i, turn), message(address)]))
        for i, painter in enumerate(painters):
            assert painter.recv(65536) == message(address, float(i), float(turn))


def check_failing_to_start(_):
    def exit_code(command):
        return subprocess.run(command, capture_output=True, timeout=20).returncode

    assert exit_code(command_for(["left"])) == 1  # The port is taken.
    assert exit_code(command_for(["--unknown", "left"])) == 2
    assert exit_code(command_for([])) == 2


# Large and damaged packets

def check_cue_behind_long_pattern(painter):
    scale = f"/projector/{LONGEST_NAMES[0]}/scale"
    long_message = message("/projector/*{" + "x," * 32700 + "}/scale", 2)

    def lateness():
        due = time.time() + 0.01
        painter.send(bundle([message(scale)], at=due))
        assert ask(painter, bundle([long_message], at=due + 3600)) == message(scale, 1.0)
        return time.time() - due

    assert is_ever_prompt(lateness), "a cue for later held up one that was due"


def draw_full_packet(rng):
    """A bundle for later, filled with copies of a message whose address repeats a few pieces."""
    pieces = ["*", "?", "0", "x", "[0]", "[!x]", "[!-~]", "[ -~]", "{}", "{,}", "{,0}", "{0,00}"]
    start, choices, end = rng.choice([
        ("", pieces, ""),
        ("*", pieces, "*"),
        ("*", pieces + ["/"], ""),
        ("*{", [",", "0,", "x,", "0" * 16, "0"], "}*"),
        ("*[!", ["x", "a-z", "~"], "]*"),
    ])
    unit = "".join(rng.choices(choices, k=rng.randint(1, 3)))
    repeats = rng.choice([4, 40, 400, 65400]) // len(unit)
    parts = ["*", "*", "scale"]
    parts[rng.choice([0, 1, 1, 2])] = start + unit * repeats + end
    address = "/" + "/".join(parts)
    return address, fullest_bundle(message(address, 1), at=time.time() + 3600)


def check_delays(painter):
    """Whatever a packet for later holds, a message that's right behind it runs promptly."""
    rng = random.Random(1)
    scale = f"/projector/{LONGEST_NAMES[0]}/scale"
    planner = connect()

    def read_back(reader):
        assert ask(reader, message(scale)) == message(scale, 1.0)

    for _ in range(500):
        address, packet = draw_full_packet(rng)
        is_prompt = is_ever_prompt(lambda: delay_behind([(planner, packet)], painter, read_back))
        assert is_prompt, f"held up by {address[:40]}"


def check_largest_packets(painter):
    last = f"/projector/{LONGEST_NAMES[-1]}/scale"
    packets = {
        "the most messages": lambda n: fullest_bundle(message("/*/*/[sr]*", n)),
        "the most bundles": lambda n: fullest_bundle(bundle([message("/*/*/s*", n)])),
        "the most stars": lambda n: message("/*/" + "*" * 65400 + "/scale", n),
        "the most braces": lambda n: message("/*/" + "*{,}" * 16350 + "/scale", n),
        "the most words": lambda n: message("/*/*{" + "x," * 32700 + "}/scale", n),
        "the most brackets": lambda n: fullest_bundle(message("/*/" + "[!x]" * 32 + "/scale", n)),
    }
    for scale, (name, make) in enumerate(packets.items(), 2):
        packet = make(scale)
        start = time.monotonic()
        painter.send(packet)
        assert ask(painter, message(last)) == message(last, float(scale)), name
        print(f"{name}: {(time.monotonic() - start) * 1000:.1f} ms")

    positions = [message(f"/projector/{name}/position", 0.0, 0.0) for name in LONGEST_NAMES]
    assert ask(painter, bundle([message("/*/*/position")] * 8)) == bundle(positions * 8)

    deepest = bundle([message(last, 99), message(last)])
    for _ in range(63):
        deepest = bundle([deepest])
    assert ask(painter, deepest) == message(last, 99.0)
    while len(deepest) + 20 <= MAX_DATAGRAM:
        deepest = bundle([deepest])
    assert b"nested more than 64 deep" in ask(painter, deepest)


def check_damaged_packets(painter):
    """The server outlives an empty datagram and 5,000 damaged ones. None that it refuses counts."""
    rng = random.Random(1)
    reader = connect()
    everything = message("/projector/*/*")
    fresh = ask(reader, everything)
    good = bundle([
        message("/projector/{left,x}/position", 1, 2.5),
        bundle([message("/*/[!l]*/vis?ble", "off"), message("/projector/r[a-z]ght/scale", 3)]),
    ])
    packets = [b""]
    for _ in range(5000):
        packet = bytearray(good)
        at = rng.randrange(len(good))
        byte = rng.choice(b"\0\4\x7f\xff/*[]{}!-,ifsb")
        packet[at:at + rng.choice([1, 1, 1, 4])] = [byte]
        packets.append(bytes(packet))

    end_of_replies = message("/error", "nothing matches /projector/end")
    refused = 0
    for packet in packets:
        painter.send(packet)
        painter.send(message("/projector/end"))
        replies = list(iter(lambda: painter.recv(65536), end_of_replies))
        if any(b"packet refused" in reply for reply in replies):
            refused += 1
            assert ask(reader, everything) == fresh, packet
        painter.send(fresh)
    assert 1000 < refused < 5000, refused


# A full room

def check_full_schedule(painter):
    scale = "/projector/left/scale"
    cue = for_later([message(scale, 9)])
    fill_room(painter, [cue] * 100_000)
    assert ask(painter, message(scale)) == message(scale, 1.0)
    assert b"too many cues are waiting" in ask(painter, bundle([cue] * 1000))
    assert ask(painter, bundle([message(scale, 2), message(scale)])) == message(scale, 2.0)


def check_full_schedule_of_read_backs(painter):
    """100,000 read-backs come due together. Each painter's share fits in its socket's buffer."""
    scale = "/projector/left/scale"
    painters = [connect() for _ in range(800)]
    cues = bundle([bundle([message(scale)])] * 125, at=time.time() + 2)
    for each in painters:
        each.send(cues)
        ask(painter, message(scale))

    for each in painters:
        for _ in range(125):
            assert each.recv(65536) == message(scale, 1.0)


# Cancels in a full room

def check_cancels_in_full_schedule(painter):
    first = cancel(LONGEST_NAMES[0])
    planner = connect()

    def longest_delay():
        fill_room(painter, largest_show())
        delays = []
        for name, packets, count in [
            ("a cancel of one projector", [first], 100_000),
            ("the same 100 times more", [first] * 100, 0),
            ("the most cancels", [fullest_bundle(message("/*/*1/cancel"))], 100_000),
            ("a cancel of everything", [message("/*/*/cancel")], 100_000),
        ]:
            delays.append(delay_behind([(planner, packet) for packet in packets], painter))
            print(f"{name}: {delays[-1] * 1000:.1f} ms")
            for _ in packets:
                assert planner.recv(65536) == message("/canceled", count), name
        return max(delays)

    assert is_ever_prompt(longest_delay), "a cancel held up the cues"


def burst(painter, packets):
    """Sends cancels without a pause. Returns how long the next packet waited, and their counts."""
    planners = [connect() for _ in packets[::100]]  # Each one's replies fit in its socket's buffer.
    delay = delay_behind([(planners[i // 100], packet) for i, packet in enumerate(packets)], painter)
    replies = [planners[i // 100].recv(65536) for i in range(len(packets))]
    assert all(reply.startswith(b"/canceled\0") for reply in replies)
    return delay, [struct.unpack(">i", reply[-4:])[0] for reply in replies]


def check_cancel_behind_cancels(painter):
    """A cancel that comes behind 63 others, in a full room, is still in time for its cue."""
    scale = "/projector/p0/scale"

    def delay_of_burst():
        fill_room(painter, one_after_another([message("/projector/*/rotation", 5)] * 99_000))
        due = time.time() + 1
        painter.send(bundle([message(scale, 5)], at=due))
        time.sleep(0.75)
        delay, counts = burst(painter, [cancel(name) for name in SHORT_NAMES[1:] + ["p0"]])
        print(f"64 cancels for different projectors: {delay * 1000:.1f} ms")
        assert counts == [99_000] * 63 + [99_001], counts
        time.sleep(0.3)
        assert ask(painter, message(scale)) == message(scale, 1.0)
        return delay

    assert is_ever_prompt(delay_of_burst, MAX_BURST_DELAY)


def check_cancels_beside_full_room(painter):
    """One projector's cancels are prompt while the room is full of another's cues."""
    scale = "/projector/left/scale"

    def longest_delay():
        fill_room(painter, one_after_another([message("/projector/right/rotation", 5)] * 99_000))
        replacement = bundle([message(scale, 2)], at=time.time() + 60)
        replacing, counts = burst(painter, [bundle([cancel("left"), replacement])] * 500)
        assert counts == [0] + [1] * 499
        moving, counts = burst(painter, [bundle([cancel("left"), message(scale, 3)])] * 500)
        assert counts == [1] + [0] * 499
        assert ask(painter, message(scale)) == message(scale, 3.0)
        assert ask(painter, cancel("right")) == message("/canceled", 99_000)
        print(f"500 cancels with replacements: {replacing * 1000:.1f} ms, with moves: {moving * 1000:.1f} ms")
        return max(replacing, moving)

    assert is_ever_prompt(longest_delay, MAX_BURST_DELAY)


def check_any_burst_of_cancels(painter):
    """Whoever 99,000 cues are for, a burst of cancels is prompt, and its counts and room are exact."""
    rng = random.Random(1)
    rooms = {
        "everybody": lambda i: range(64),
        "one projector": lambda i: [63],
        "any one": lambda i: [rng.randrange(64)],
        "one after another": lambda i: [i * 64 // 99_000],
        "any six": lambda i: rng.sample(range(64), 6),
    }
    for name, draw_places in rooms.items():
        changes, shares = [], [0] * 64
        for i in range(99_000):
            places = draw_places(i)
            names = "*" if len(places) == 64 else "{%s}" % ",".join(SHORT_NAMES[at] for at in places)
            changes.append(message(f"/*/{names}/rotation", 5))
            for at in places:
                shares[at] += 1

        def delay_of_burst(places):
            """Each packet cancels a projector, moves it, and brings a cue for it."""
            fill_room(painter, one_after_another(changes))
            packets, expected, waiting = [], [], list(shares)
            for at in places:
                move = message(f"/projector/p{at}/scale", 2)
                packets.append(bundle([cancel(f"p{at}"), move, bundle([move], at=time.time() + 9000)]))
                expected.append(waiting[at])
                waiting[at] = 1
            delay, counts = burst(painter, packets)
            print(f"{len(packets)} cancels, among cues for {name}: {delay * 1000:.1f} ms")
            assert counts == expected, name

            # 64 cues are left, so 99,936 more fit.
            fill_room(painter, [for_later([message("/*/p0/scale", 2)] * 1041)] * 96)
            assert b"too many cues" in ask(painter, for_later([move]))
            assert ask(painter, cancel("*")) == message("/canceled", 100_000)
            return delay

        # The two hardest rooms take about 30 ms, but the build that scripts get is half as fast.
        limit = MAX_BURST_DELAY * (2 if name in ["one after another", "any six"] else 1)
        for places in [range(64), rng.sample(range(64), 64) + rng.choices(range(64), k=436)]:
            assert is_ever_prompt(lambda: delay_of_burst(places), limit), name


# The data folder

def folder_size(folder):
    return sum(entry.stat().st_size for entry in os.scandir(folder))


def check_kills(folder):
    """Each kill comes in a stream of bundles, which set both grids to the next number."""
    rng = random.Random(1)
    words = ["--data", folder, "left", "right"]
    left, right = "/projector/left/scale", "/projector/right/scale"
    answered = sent = 1
    for _ in range(40):
        with started(words) as (_, painter):
            reply = ask(painter, message("/projector/*/scale"))
            found = struct.unpack(">f", reply[-4:])[0]
            assert reply == bundle([message(left, found), message(right, found)]), reply
            assert answered <= found <= sent
            for _ in range(rng.randint(1, 100)):
                sent += 1
                painter.send(bundle([message(left, sent), message(right, sent)]))
                if rng.random() < 0.05:
                    assert ask(painter, message(left)) == message(left, float(sent))
                    answered = sent
            painter.send(message(left))
            time.sleep(rng.random() * 0.002)


def check_refused_writes(folder):
    words = ["--data", folder, "left"]
    scale = "/projector/left/scale"
    usual = resource.getrlimit(resource.RLIMIT_FSIZE)
    with started(words) as (server, painter):
        resource.prlimit(server.pid, resource.RLIMIT_FSIZE, (0, usual[1]))
        painter.send(message(scale, 3))
        not_saved = bundle([message("/error", "not saved"), message(scale, 3.0)])
        assert ask(painter, message(scale)) == not_saved
        resource.prlimit(server.pid, resource.RLIMIT_FSIZE, usual)
        time.sleep(2)
        assert ask(painter, message(scale)) == message(scale, 3.0)

    with started(words) as (server, painter):
        assert ask(painter, message(scale)) == message(scale, 3.0)
        resource.prlimit(server.pid, resource.RLIMIT_FSIZE, (0, usual[1]))
        painter.send(message(scale, 4))
        ask(painter, message(scale))
        server.terminate()
        assert server.wait(20) == 1


def check_moved_folders(top):
    """Only the built server has package.stet's limits, which judge a path by where it leads."""
    north, south, current = (f"{top}/{name}" for name in ["north", "south", "current"])
    scale = "/projector/left/scale"
    os.makedirs(north)
    os.makedirs(south)
    os.symlink("north", current)
    with started(["--data", f"{current}/new", "left"]) as (_, painter):
        os.remove(current)
        os.symlink("south", current)
        os.rename(f"{north}/new/wall", f"{north}/new/linked")
        os.symlink(os.path.abspath(f"{north}/new/linked"), f"{north}/new/wall")
        assert ask(painter, bundle([message(scale, 9), message(scale)])) == message(scale, 9.0)

        os.rename(north, f"{top}/aside")
        os.makedirs(f"{north}/new")
        assert b"not saved" in ask(painter, bundle([message(scale, 6), message(scale)]))
        assert os.listdir(south) == os.listdir(f"{north}/new") == []

    os.rmdir(f"{north}/new")
    os.rename(f"{top}/aside", north)
    with started(["--data", f"{north}/new", "left"]) as (_, painter):
        assert ask(painter, message(scale)) == message(scale, 9.0)
        assert os.path.islink(f"{north}/new/wall")


def check_largest_show(folder):
    words = ["--data", folder, *LONGEST_NAMES]
    rotation = f"/projector/{LONGEST_NAMES[0]}/rotation"
    with started(words) as (_, painter):
        fill_room(painter, largest_show())
        assert ask(painter, message(rotation)) == message(rotation, 0.0)

        def longest_delay():
            reader, delays = connect(), []
            reader.send(bundle([message(rotation, 5), message(rotation)]))
            start = time.monotonic()
            while not select.select([reader], [], [], 0.001)[0] or not delays:
                delays.append(delay_behind([], painter))
            print(f"a save of {folder_size(folder)} bytes: {(time.monotonic() - start) * 1000:.0f} ms, "
                  f"and meanwhile packets took up to {max(delays) * 1000:.1f} ms")
            return max(delays)

        assert is_ever_prompt(longest_delay), "a save held up the cues"
        assert ask(painter, bundle([message(rotation, 6), message(rotation)])) == message(rotation, 6.0)

    start = time.monotonic()
    with started(["--data", folder, *reversed(LONGEST_NAMES)]) as (_, painter):
        assert ask(painter, message(rotation)) == message(rotation, 6.0)
        print(f"a start with a full schedule: {(time.monotonic() - start) * 1000:.0f} ms")
        assert b"too many cues are waiting" in ask(painter, for_later([message(rotation, 1)]))


def check_folder_size(folder):
    scale = "/projector/left/scale"
    with started(["--data", folder, "left"]) as (_, painter):
        size = folder_size(folder)
        for turn in range(2, 22):
            cues = [bundle([message(scale, turn)])] * 1000 + [bundle([message(scale)])]
            reply = ask(painter, bundle(cues, at=time.time() + 0.02))
            assert reply == message(scale, float(turn))
        assert folder_size(folder) == size


for check in [check_reading_back, check_timing, check_full_schedule, check_many_painters]:
    run(["left", "right"], check)
for check in [check_delays, check_cue_behind_long_pattern, check_largest_packets]:
    run(LONGEST_NAMES, check)
run(LONGEST_NAMES, check_cancels_in_full_schedule)
for check in [check_full_schedule_of_read_backs, check_damaged_packets]:
    run(["left", "right"], check)
run(["left"], check_failing_to_start, stop=signal.SIGINT)

with tempfile.TemporaryDirectory(dir=".") as top:
    for check in [check_timing, check_many_painters, check_full_schedule_of_read_backs]:
        run(["--data", f"{top}/{check.__name__}", "left", "right"], check, stop=signal.SIGINT)
    run(["--data", f"{top}/packets", *LONGEST_NAMES], check_largest_packets)
    run(["--data", f"{top}/cancels", *LONGEST_NAMES], check_cancels_in_full_schedule)
    for data in [[], ["--data", f"{top}/bursts"]]:
        run([*data, *SHORT_NAMES], check_cancel_behind_cancels)
        run([*data, *SHORT_NAMES], check_any_burst_of_cancels)
        run([*data, "left", "right"], check_cancels_beside_full_room)
    for check in [check_kills, check_refused_writes, check_moved_folders, check_largest_show,
                  check_folder_size]:
        check(f"{top}/{check.__name__}")
