// Tests what the real main does when its ledger can't be written, or is changed (R19 and R22).
import file_details
import io
import random
import tasks
import server/scenarios { main_host, read_file, run_command, start_command, write_file }
import ./scenes { as_text, two_reports, with_scenario }

// Four reports, which one worker rejects a second apart.
const four_rejections: List<Str> = [
  "scan e 0 ok r0=1:1 r1=1:1 r2=1:1 r3=1:1",
  "scan e 0 ok r0=1:1 r1=1:1 r2=1:1 r3=1:1",
  "parse e r0 1:1 1000 bad",
  "parse e r1 1:1 1000 bad",
  "parse e r2 1:1 1000 bad",
  "parse e r3 1:1 1000 bad",
]

// What another program may do to the ledger, l.
type Meddling = save_copy | remove | move_away | move_back | cut | extend | overwrite | link | look

// Runs `work` as another program on the simulated machine. If it fails, so does the test.
fn on_host<R>(work: fn() -> R fails io.Error) -> R {
  main_host().run_function(() => work() catch e { panic("{e}") })
}

// Unlike `read_file`, this finds a file by any of its hard links.
fn text_at(path: Path) -> Text? {
  on_host(() => if io.exists(path) { some(io.read_text(path)) } else { none })
}

fn meddle(meddling: Meddling) {
  match meddling {
    :save_copy => io.save("l", io.read("l"))
    :remove => io.remove("l")
    :move_away => io.rename("l", "away")
    :move_back => io.rename("away", "l")
    :cut => io.open_to_write("l", create: false).resize(max(io.read("l").size - 2, 0))
    :extend => io.open_to_write("l", create: false).add("x\n")
    :overwrite => io.open_to_write("l", create: false).write_at(0, io.read("l"))
    :link => file_details.make_hard_link("l", "away")
    :look => io.copy_file("l", "copy")
  }
}

// Earlier meddling may have taken away a name that this needs, or used one that it would create.
fn meddle_if_possible(meddling: Meddling) {
  meddle(meddling) catch io.Error { reason: :missing | :exists, .. } {}
}

// ## A write that fails

test "a line that can't be written stops the run, and the next run goes on" with scenarios {
  lines: List<Str> = [
    "scan e 0 ok a=1:1 b=1:1 c=1:1",
    "scan e 0 ok a=1:1 b=1:1 c=1:1",
    "scan other 60000 ok",
    "parse e a 1:1 0 ok Ito 45",
    "parse e b 1:1 0 ok Kim 50",
    "parse e c 1:1 0 ok Lee 55",
  ]
  (a, b) = ("e/a 1 1:1 published Ito 45", "e/b 1 1:1 published Kim 50")
  room = a.size + 1 + each(0, 5, b.size)
  with_scenario(lines, () => {
    main_host().edit_disk(disk => { disk.free_bytes = room })
    process = start_command("--ledger l --workers 1 --deadline 3600000 s.txt")
    expect process.wait_for_exit(1s) == 3
    expect process.stdout() == as_text([a, b, "e/c 1 1:1 stopped", "total 3 published 2"])
    expect process.stderr() == "ledger lost: \"l\": the disk is full\n"

    main_host().edit_disk(disk => { disk.free_bytes = 1000 })
    expect run_command("--ledger l --workers 1 s.txt").exit_code == 0
    expect read_file("l") == as_text([a, b, "e/c 1 1:1 published Lee 55"])
  })
}

test "a lost ledger ends a retry wait" with scenarios {
  lines: List<Str> = ["scan e 0 ok a=1:1 b=1:1", "scan e 0 ok a=1:1 b=1:1", "parse e b 1:1 500 bad"]
  with_scenario(lines, () => {
    main_host().edit_disk(disk => { disk.free_bytes = 0 })
    process = start_command("--ledger l --retry-wait 3600000 s.txt")
    expect process.wait_for_exit(2s) == 3
    expect process.stdout()
      == as_text(["e/a 1 1:1 stopped", "e/b 1 1:1 rejected", "total 2 published 0"])
  })
}

test "a ledger and a list that are both lost are both reported" with scenarios {
  with_scenario(two_reports, () => {
    main_host().edit_disk(disk => { disk.free_bytes = 0 })
    process = start_command("--ledger l s.txt")
    process.close_output()
    expect process.wait_for_exit(1m) == 3
    expect process.stderr().lines().map(line => line.cut(':').0) == ["output lost", "ledger lost"]
  })
}

test "whatever fails in one run, the next reads the ledger and finishes the work" with scenarios {
  set_time_limit(120s)
  whole = "w/p 7 5:1 stopped\n"
  with_scenario(two_reports, () => {
    write_file("l", whole + "w/q 1 6:1 published Kim 60")
    _ = simulate(except: [:power_loss], () => run_command("--ledger l s.txt"))
    expect run_command("--ledger l s.txt").exit_code == 0
    expect run_command("--ledger l s.txt").stdout.ends_with("total 0 published 0\n")

    after = read_file("l") else panic("a ledger is never removed")
    expect after.starts_with(whole)
    expect after.count("published Lee 70\n") == 1 and after.count("published Kim 65\n") == 1
  })
}

// ## A change by another program

test "a ledger that's changed between two outcomes gets no more, and is reported" with scenarios {
  lines: List<Str> = [
    "scan e 0 ok a=1:1 b=1:1 c=1:1",
    "scan e 0 ok a=1:1 b=1:1 c=1:1",
    "parse e a 1:1 0 ok Ito 45",
    "parse e b 1:1 900 ok Kim 50",
    "parse e c 1:1 0 ok Lee 55",
  ]
  (a, b) = ("e/a 1 1:1 published Ito 45", "e/b 1 1:1 published Kim 50")
  meddling: Meddling = each(:save_copy, :move_away, :remove, :cut)
  with_scenario(lines, () => {
    process = start_command("--ledger l --workers 1 s.txt")
    _ = tasks.sleep(800ms)
    expect read_file("l") == as_text([a])
    on_host(() => meddle(meddling))
    left = read_file("l")
    expect process.wait_for_exit(1s) == 3
    expect process.stderr() == "ledger lost: changed during the run\n"
    expect process.stdout() == as_text([a, b, "e/c 1 1:1 stopped", "total 3 published 2"])
    expect read_file("l") == left
  })
}

// P14. `opened` is a second name for the file that the run opens.
test "whatever is done to the ledger, each line gets there or its loss is reported" with scenarios {
  set_time_limit(120s)
  var rng = random.new(each(0..150))
  with_scenario(four_rejections, () => {
    write_file("l", "e/z 1 1:1 failed\n")
    on_host(() => file_details.make_hard_link("l", "opened"))
    process = start_command("--ledger l --interval 0 --workers 1 --deadline 2000 s.txt")
    _ = tasks.sleep(500ms)

    var is_lost = false
    for outcome in 0..4 {
      left_by_run = text_at("opened") else panic("nothing removes that name")
      for _ in 0..rng.below(4) {
        meddling = Meddling.all[rng.below(Meddling.all.size)]
        on_host(() => meddle_if_possible(meddling))
      }

      (named, opened) = (text_at("l"), text_at("opened"))
      is_same = on_host(() => io.is_same_file("l", "opened"))
      is_lost = is_lost or not is_same or opened?.size != left_by_run.size

      _ = tasks.sleep(1s)
      if is_lost {
        expect process.exit_code() == 3 and (text_at("l"), text_at("opened")) == (named, opened)
      } else {
        expect text_at("l") == opened.map(text => text + "e/r{outcome} 1 1:1 rejected\n")
      }
    }

    expect process.stderr()
      == if is_lost { "ledger lost: changed during the run\n" } else { "incomplete\n" }
  })
}
