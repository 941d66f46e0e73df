// Saves and starts on a disk that fails or hangs, or in a folder that can't be used.
import server/scenarios {
  DiskFault, checkpoint, power_loss, read_file, read_file_bytes, run_command, send_sigterm,
  set_disk_fault, start, wait, write_file,
}
import ../main { with_data }
import ../packets { bundle, bundle_at, error, get, set }
import ./steps { crash, listen, read, send, stop, tell, wait_until }

with scenarios

test "while saving fails, cues run and read-backs say so" {
  with_data(() => {
    expect read("left/scale") == "1"
    since = checkpoint()
    set_disk_fault(each(DiskFault.full, :error))
    tell(set("left/scale", 3.0))
    not_saved = error("not saved")
    expect send("ann", get("left/scale")) == bundle([not_saved, set("left/scale", 3.0)])
    tell(bundle_at(Clock.now() + 1s, [set("right/scale", 4.0), get("*/scale")]))
    expect listen("ann", 2s) == bundle([not_saved, set("left/scale", 3.0), set("right/scale", 4.0)])
    expect read("lfet/scale") == "nothing matches /projector/lfet/scale"
    expect since.log_lines().size == 1 and since.was_logged("can't save")

    set_disk_fault(:ok)
    wait(1s)
    expect send("ann", get("left/scale")) == set("left/scale", 3.0)
    expect since.was_logged("saving works again")
    crash()
    start([])
    expect read("*/scale") == "3 4"
  })
}

test "a slow or stuck disk holds up read-backs and a stop, but no cue and no error" {
  with_data(() => {
    expect read("left/scale") == "1"
    set_disk_fault(each(DiskFault.slow(5s), :stalled("wall-data")))
    t = Clock.now()
    tell(set("left/scale", 2.0))
    tell(bundle_at(t + 2s, [get("left/scale")]))
    tell(bundle_at(t + 1s, [get("left/scale")]))

    // If the loop were held up, both cues would be due by the time that it read this move.
    wait_until(t + 1.5s)
    tell(set("left/scale", 3.0))
    expect send("bob", get("x/y")) == error("nothing matches /projector/x/y")
    expect listen("ann", 2s) is none

    set_disk_fault(:ok)
    expect listen("ann", 20s) == set("left/scale", 2.0)
    expect listen("ann", 20s) == set("left/scale", 3.0)

    set_disk_fault(:slow(2s))
    for scale in [4.0, 5.0] { tell(set("left/scale", F32(scale))) }
    send_sigterm()
    set_disk_fault(:ok)
    power_loss()
    start([])
    expect read("left/scale") == "5"
  })
}

test "a stop that can't save exits with 1" {
  with_data(() => {
    set_disk_fault(each(DiskFault.full, :error))
    tell(set("left/scale", 2.0))
    since = checkpoint()
    expect stop() == [1] and since.was_logged("the last changes weren't saved")
  })
}

test "a folder that's in use or damaged stops a start" {
  with_data(() => {
    tell(set("left/scale", 2.0))
    expect read("left/scale") == "2"
    second = "--listen 127.0.0.1:8091 --data wall-data left right"
    in_use = run_command(second)
    expect in_use.exit_code == 1
      and in_use.stderr == "mural: another server is using the data folder\n"
    expect read("left/scale") == "2"

    send_sigterm()
    write_file("wall-data/wall", "x".repeat(100))
    damaged = run_command(second)
    expect damaged.exit_code == 1 and damaged.stderr == "mural: \"wall-data/wall\" is damaged\n"
    expect read_file("wall-data/wall") == "x".repeat(100)
  })
}

test "a start whose port is taken, or whose disk fails, leaves what's saved as it was" {
  with_data(() => {
    tell(bundle_at(Clock.now() + 1h, [set("right/scale", 2.0)]))
    start(["--listen", "127.0.0.1:8090", "left"])
    before = read_file_bytes("wall-data/wall")
    fault = each(DiskFault.ok, :full, :error, :error_after(1), :error_after(2), :error_after(3))
    set_disk_fault(fault, optional: true)
    number = if fault is :ok { 8090 } else { 8091 }
    ended = run_command("--listen 127.0.0.1:{number} --data wall-data --drop-cues left")
    expect ended.exit_code == 1 and ended.stderr.starts_with("mural: ")
    expect before is not none and read_file_bytes("wall-data/wall") == before
  })
}
