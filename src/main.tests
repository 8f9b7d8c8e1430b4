// These tests run the real main on a simulated machine. They include the spec's examples.
import file_details
import random
import tasks
import server/scenarios { main_host, read_file, run_command, start_command, write_file }
import ./scenes { as_text, complete, incomplete, refused, two_reports, with_scenario }

test "a settled report is published" with scenarios {
  lines: List<Str> = [
    "scan east 0 ok ruiz.txt=100:1",
    "scan east 0 ok ruiz.txt=100:1",
    "parse east ruiz.txt 100:1 300 ok Ruiz 55",
  ]
  with_scenario(lines, () => {
    expect run_command("s.txt")
      == complete(["east/ruiz.txt 1 100:1 published Ruiz 55", "total 1 published 1"])
  })
}

test "a version that changes while it's parsed is replaced" with scenarios {
  lines: List<Str> = [
    "scan east 0 ok r=100:1",
    "scan east 0 ok r=100:1",
    "scan east 0 ok r=120:2",
    "scan east 0 ok r=120:2",
    "parse east r 100:1 800 ok Ruiz 55",
    "parse east r 120:2 100 ok Ruiz 60",
  ]
  with_scenario(lines, () => {
    expect run_command("s.txt") == complete([
      "east/r 1 100:1 replaced",
      "east/r 2 120:2 published Ruiz 60",
      "total 2 published 1",
    ])
  })
}

test "a version that's already publishing isn't canceled" with scenarios {
  lines: List<Str> = [
    "scan east 0 ok r=100:1",
    "scan east 0 ok r=100:1",
    "scan east 0 ok r=120:2",
    "scan east 0 ok r=120:2",
    "parse east r 100:1 0 ok Ruiz 55",
    "publish east r 100:1 800 ok",
    "parse east r 120:2 0 ok Ruiz 60",
  ]
  with_scenario(lines, () => {
    expect run_command("s.txt") == complete([
      "east/r 1 100:1 published Ruiz 55",
      "east/r 2 120:2 published Ruiz 60",
      "total 2 published 2",
    ])
  })
}

test "a growing file is unsettled, and a removed one is withdrawn" with scenarios {
  lines: List<Str> = [
    "scan w 0 ok a=10:1 b=5:1",
    "scan w 0 ok a=20:1 b=5:1",
    "scan w 0 ok a=30:1",
    "parse w b 5:1 800 ok Lee 50",
  ]
  with_scenario(lines, () => {
    expect run_command("s.txt")
      == complete(["w/a - 30:1 unsettled", "w/b 1 5:1 withdrawn", "total 1 published 0"])
  })
}

test "a parse may be retried, rejected or time out" with scenarios {
  lines: List<Str> = [
    "scan s 0 ok d=1:1 c=1:1 b=1:1 a=1:1",
    "scan s 0 ok a=1:1 b=1:1 c=1:1 d=1:1",
    "parse s a 1:1 0 fail",
    "parse s a 1:1 0 ok Cole 80",
    "parse s b 1:1 0 bad",
    "parse s c 1:1 0 ok Diaz 57",
    "parse s d 1:1 0 silent",
  ]
  with_scenario(lines, () => {
    expect run_command("--workers 4 --deadline 300 s.txt") == incomplete([
      "s/a 1 1:1 published Cole 80",
      "s/b 1 1:1 rejected",
      "s/c 1 1:1 rejected",
      "s/d 1 1:1 failed",
      "total 4 published 1",
    ])
  })
}

test "three failed scans lose a folder" with scenarios {
  lines: List<Str> = ["scan west 0 ok", "scan east 0 fail", "scan east 0 fail", "scan east 0 fail"]
  with_scenario(lines, () => {
    expect run_command("s.txt") == incomplete(["east/ lost", "total 0 published 0"])
  })
}

test "a publish that never answers leaves its version unpublished" with scenarios {
  lines: List<Str> = [
    "scan e 0 ok a=9:3 z=0:4",
    "scan e 0 fail",
    "scan e 0 ok a=9:3 z=0:4",
    "parse e a 9:3 0 ok Ito 20",
    "publish e a 9:3 0 silent",
  ]
  with_scenario(lines, () => {
    expect run_command("--tries 1 --deadline 400 s.txt")
      == incomplete(["e/a 1 9:3 unpublished", "e/z - 0:4 unsettled", "total 1 published 0"])
  })
}

test "each option reaches the watcher" with scenarios {
  lines: List<Str> = [
    "scan e 0 ok a=1:1 b=1:1",
    "scan e 0 ok a=1:1 b=1:1",
    "scan e 0 ok a=1:1",
    "parse e a 1:1 600 ok Ito 45",
    "parse e b 1:1 0 fail",
    "parse e b 1:1 0 ok Kim 50",
  ]
  (arguments, a, b) = each(
    ("", "published Ito 45", "published Kim 50"),
    ("--workers 1", "published Ito 45", "withdrawn"),
    ("--workers 1 --interval 900", "published Ito 45", "published Kim 50"),
    ("--tries 1", "published Ito 45", "failed"),
    ("--deadline 400", "failed", "published Kim 50"),
  )
  with_scenario(lines, () => {
    listed = run_command("{arguments} s.txt").stdout
    expect listed.lines().first_items(2) == ["e/a 1 1:1 {a}", "e/b 1 1:1 {b}"]
  })
}

test "an empty scenario has nothing to watch" with scenarios {
  with_scenario([], () => {
    expect run_command("s.txt") == complete(["total 0 published 0"])
  })
}

test "options are checked first, then that the scenario is there, then its content" with scenarios {
  with_scenario(["# bad delay", "scan east x ok"], () => {
    expect run_command("") == refused("missing scenario")
    expect run_command("--tries") == refused("missing value: --tries")
    expect run_command("none.txt more") == refused("bad option: more")
    expect run_command("none.txt") == refused("unreadable: none.txt")
    expect run_command("s.txt") == refused("malformed line 2")
  })
}

test "an argument can't add a line to a message" with scenarios {
  with_scenario([], () => {
    expect run_command("'-a\nb'") == refused(`bad option: -a\x0ab`)
    expect run_command("'a\nb'") == refused(`unreadable: a\x0ab`)
  })
}

test "a list that can't be written is reported" with scenarios {
  with_scenario(["scan east 100 ok"], () => {
    process = start_command("s.txt")
    process.close_output()
    expect process.wait_for_exit(1m) == 3 and process.stderr().starts_with("output lost: ")
  })
}

test "a line that can't be written stops the run, and the next run goes on" with scenarios {
  lines: List<Str> = [
    "scan e 0 ok a=1:1 b=1:1 c=1:1",
    "scan e 0 ok a=1:1 b=1:1 c=1:1",
    "scan other 60000 ok",
    "parse e a 1:1 0 ok Ito 45",
    "parse e b 1:1 0 ok Kim 50",
    "parse e c 1:1 0 ok Lee 55",
  ]
  (a, b) = ("e/a 1 1:1 published Ito 45", "e/b 1 1:1 published Kim 50")
  room = a.size + 1 + each(0, 5, b.size)
  with_scenario(lines, () => {
    main_host().edit_disk(disk => { disk.free_bytes = room })
    process = start_command("--ledger l --workers 1 --deadline 3600000 s.txt")
    expect process.wait_for_exit(1s) == 3
    expect process.stdout() == as_text([a, b, "e/c 1 1:1 stopped", "total 3 published 2"])
    expect process.stderr() == "ledger lost: \"l\": the disk is full\n"

    main_host().edit_disk(disk => { disk.free_bytes = 1000 })
    expect run_command("--ledger l --workers 1 s.txt").exit_code == 0
    expect read_file("l") == as_text([a, b, "e/c 1 1:1 published Lee 55"])
  })
}

test "a ledger and a list that are both lost are both reported" with scenarios {
  with_scenario(two_reports, () => {
    main_host().edit_disk(disk => { disk.free_bytes = 0 })
    process = start_command("--ledger l s.txt")
    process.close_output()
    expect process.wait_for_exit(1m) == 3
    expect process.stderr().lines().map(line => line.cut(':').0) == ["output lost", "ledger lost"]
  })
}

test "whatever fails in one run, the next reads the ledger and finishes the work" with scenarios {
  set_time_limit(120s)
  whole = "w/p 7 5:1 stopped\n"
  with_scenario(two_reports, () => {
    write_file("l", whole + "w/q 1 6:1 published Kim 60")
    _ = simulate(except: [:power_loss], () => run_command("--ledger l s.txt"))
    expect run_command("--ledger l s.txt").exit_code == 0
    expect run_command("--ledger l s.txt").stdout.ends_with("total 0 published 0\n")

    after = read_file("l") else panic("a ledger is never removed")
    expect after.starts_with(whole)
    expect after.count("published Lee 70\n") == 1 and after.count("published Kim 65\n") == 1
  })
}

test "a lost ledger ends a retry wait" with scenarios {
  lines: List<Str> = ["scan e 0 ok a=1:1 b=1:1", "scan e 0 ok a=1:1 b=1:1", "parse e b 1:1 500 bad"]
  with_scenario(lines, () => {
    main_host().edit_disk(disk => { disk.free_bytes = 0 })
    process = start_command("--ledger l --retry-wait 3600000 s.txt")
    expect process.wait_for_exit(2s) == 3
    expect process.stdout()
      == as_text(["e/a 1 1:1 stopped", "e/b 1 1:1 rejected", "total 2 published 0"])
  })
}

test "a ledger that's changed between two outcomes gets no more, and is reported" with scenarios {
  lines: List<Str> = [
    "scan e 0 ok a=1:1 b=1:1 c=1:1",
    "scan e 0 ok a=1:1 b=1:1 c=1:1",
    "parse e a 1:1 0 ok Ito 45",
    "parse e b 1:1 900 ok Kim 50",
    "parse e c 1:1 0 ok Lee 55",
  ]
  (a, b) = ("e/a 1 1:1 published Ito 45", "e/b 1 1:1 published Kim 50")
  change = each("replace", "rename", "remove", "cut")
  with_scenario(lines, () => {
    process = start_command("--ledger l --workers 1 s.txt")
    _ = tasks.sleep(800ms)
    expect read_file("l") == as_text([a])
    main_host()
      .run_function(
        () => match change {
          "replace" => io.save("l", io.read("l"))
          "rename" => io.rename("l", "l.old")
          "remove" => io.remove("l")
          else => io.open_to_write("l").resize(9)
        } catch e {
          panic("{e}")
        }
      )

    left = read_file("l")
    expect process.wait_for_exit(1s) == 3
    expect process.stderr() == "ledger lost: changed during the run\n"
    expect process.stdout() == as_text([a, b, "e/c 1 1:1 stopped", "total 3 published 2"])
    expect read_file("l") == left
  })
}

// What another program may do to the ledger, l.
type Meddling = save_copy | remove | move_away | move_back | cut | extend | overwrite | link | look

fn meddle(meddling: Meddling) {
  main_host()
    .run_function(() => try_to_meddle(meddling) catch e { expect e.reason is :missing | :exists })
}

fn try_to_meddle(meddling: Meddling) {
  match meddling {
    :save_copy => io.save("l", io.read("l"))
    :remove => io.remove("l")
    :move_away => io.rename("l", "away")
    :move_back => io.rename("away", "l")
    :cut => io.open_to_write("l", create: false).resize(max(io.read("l").size - 2, 0))
    :extend => io.open_to_write("l", create: false).add("x\n")
    :overwrite => io.open_to_write("l", create: false).write_at(0, io.read("l"))
    :link => file_details.make_hard_link("l", "away")
    :look => io.copy_file("l", "copy")
  }
}

// Four reports, which one worker rejects a second apart.
const four_rejections: List<Str> = [
  "scan e 0 ok r0=1:1 r1=1:1 r2=1:1 r3=1:1",
  "scan e 0 ok r0=1:1 r1=1:1 r2=1:1 r3=1:1",
  "parse e r0 1:1 1000 bad",
  "parse e r1 1:1 1000 bad",
  "parse e r2 1:1 1000 bad",
  "parse e r3 1:1 1000 bad",
]

fn on_host<R>(work: fn() -> R fails io.Error) -> R {
  main_host().run_function(() => work() catch e { panic("{e}") })
}

// Unlike `read_file`, this finds a file by any of its hard links.
fn text_at(path: Path) -> Text? {
  on_host(() => if io.exists(path) { some(io.read_text(path)) } else { none })
}

// P14. `opened` is a second name for the file that the run opens.
test "whatever is done to the ledger, each line gets there or its loss is reported" with scenarios {
  set_time_limit(120s)
  var rng = random.new(each(0..150))
  with_scenario(four_rejections, () => {
    write_file("l", "e/z 1 1:1 failed\n")
    on_host(() => file_details.make_hard_link("l", "opened"))
    process = start_command("--ledger l --interval 0 --workers 1 --deadline 2000 s.txt")
    _ = tasks.sleep(500ms)

    var is_lost = false
    for outcome in 0..4 {
      left_by_run = text_at("opened") else panic("nothing removes that name")
      for _ in 0..rng.below(4) { meddle(Meddling.all[rng.below(Meddling.all.size)]) }
      (named, opened) = (text_at("l"), text_at("opened"))
      is_same = on_host(() => io.is_same_file("l", "opened"))
      is_lost = is_lost or not is_same or opened?.size != left_by_run.size

      _ = tasks.sleep(1s)
      if is_lost {
        expect process.exit_code() == 3 and (text_at("l"), text_at("opened")) == (named, opened)
      } else {
        expect text_at("l") == opened.map(text => text + "e/r{outcome} 1 1:1 rejected\n")
      }
    }

    expect process.stderr()
      == if is_lost { "ledger lost: changed during the run\n" } else { "incomplete\n" }
  })
}
