import file_details
import system { FakeDisk }
import rating/club { Boat, Entry, Name, Race, Refusal, default_settings }

with Fs, Disk, FileInfo, FileControl = FakeDisk.new()

fn name(text: Str) -> Name { Name.of(text) else panic("that's a name") }

fn add_auk() -> Change { :add_boat(Boat { name: name("Auk"), first_rating: 900_000 }) }

fn race_to(after: Int) -> Change {
  entry = Entry { finish: :finished(3600), ratio: 1, mean: 2, before: 900_000, after }
  :add_race(Race { name: name("one"), fleet_time: 3, entries: Map.of_pairs([("auk", entry)]) })
}

fn save(change: Change) -> Club { update("club", _ => change) }

test "a club is rebuilt exactly from its log" {
  _ = create("club", Settings { cap: 500, window: 3, trim: 0 })
  _ = save(add_auk())
  raced = save(race_to(900_400))
  Disk.restart(each(0..10))
  expect load("club") == raced and raced.rating("auk") == 900_400

  undone = save(:undo_race(name("one")))
  Disk.restart(0)
  expect load("club") == undone and undone.rating("auk") == 900_000
}

test "a refused change isn't logged" {
  _ = create("club", default_settings)
  before = save(add_auk())
  expect save(race_to(999_999)) fails Refusal.breaks_the_rules(_)
  expect load("club") == before
}

test "only create makes a club, and only once" {
  expect load("club") fails Problem.no_club
  expect save(add_auk()) fails Problem.no_club
  io.make_folders("club")
  expect save(add_auk()) fails Problem.no_club
  expect io.list_names("club").is_empty()

  _ = create("club", default_settings)
  expect create("club", default_settings) fails Problem.club_exists
}

test "a log that holds nonsense, or a race that breaks a rule, is refused" {
  _ = create("club", default_settings)
  _ = save(add_auk())
  var log = wal.open_blocking("club", log_name, _ => true)
  log.append(each(copy "nonsense".bytes, bytes.encode(race_to(999_999))))
  _ = take log
  expect load("club") fails Problem.unreadable(_)
  expect save(add_auk()) fails Problem.unreadable(_)
}

test "a damaged byte is reported, and never changes the club" {
  _ = create("club", default_settings)
  _ = save(add_auk())
  saved = save(race_to(900_400))
  sound = io.read("club/club.0")
  used = sound.find_last_where(byte => byte != 0) else panic("the log isn't empty")
  for at in 0..=used {
    var damaged = copy sound
    damaged[at] ^= 1
    Fs.files["club/club.0"] = damaged
    loaded = load("club") catch Problem.unreadable(_) { continue }
    expect loaded == saved
  }
}

// What's left of a file from some point on.
type Ruin = cut | zeros | junk

fn ruined(sound: [u8], from: Size, ruin: Ruin) -> List<u8> {
  var left = copy sound[..from]
  if ruin is not :cut {
    left.grow_to(sound.size, if ruin is :zeros { 0 } else { 'x' })
  }

  left
}

test "whichever file loses its end, and wherever, the club is found whole or reported as damaged" {
  _ = create("club", default_settings)
  _ = save(add_auk())
  saved = save(race_to(900_400))
  sound = copy Fs.files
  ruin = each(Ruin.all)
  is_writing = each(false, true)
  for path, contents in sound {
    used = contents.find_last_where(byte => byte != 0) else continue
    for from in 0..=used {
      Fs.files = sound
      Fs.files[path] = ruined(contents, from, ruin)
      found = (if is_writing {
        save(:configure(default_settings))
      } else {
        load("club")
      }) catch Problem.unreadable(_) {
        continue
      }

      expect found == saved
    }
  }
}

test "a club whose log is gone isn't started afresh while its count is there" {
  _ = create("club", default_settings)
  for file in log_files("club") { io.remove(file) }
  expect load("club") fails Problem.unreadable(_)
  expect create("club", default_settings) fails Problem.unreadable(_)
}

test "removing the count accepts a log that's short, and the counting starts again" {
  _ = create("club", default_settings)
  saved = save(add_auk())
  earlier = io.read("club/club.0")
  _ = save(race_to(900_400))
  Fs.files["club/club.0"] = earlier
  expect load("club") fails Problem.unreadable(
    "the log has only 2 of the 3 changes that were saved. "
      + "Restore a backup, or remove club/club.count to go on with what the log has"
  )

  io.remove("club/club.count")
  expect load("club") == saved
  _ = save(race_to(900_500))
  expect tally.read("club") == 3
}

test "a log that has lost one of its files is reported as damage, and not as no club" {
  _ = create("club", default_settings)
  io.remove("club/club.0")
  expect load("club") fails Problem.unreadable(_)
  expect create("club", default_settings) fails Problem.unreadable(_)
}

test "a log that has lost only its spare file is reported, and mended by the next change" {
  _ = create("club", default_settings)
  io.remove("club/club.1")
  expect load("club") fails Problem.unreadable(_)
  expect create("club", default_settings) fails Problem.club_exists
  saved = save(add_auk())
  expect load("club") == saved
}

// Returns the disks that a kill could leave, one for each step of saving a race.
fn disks_after_a_kill() -> List<FakeDisk> {
  var disks = List<FakeDisk>()
  loop {
    with Fs, Disk, FileInfo, FileControl = FakeDisk.new() {
      _ = create("club", default_settings)
      _ = save(add_auk())
      Disk.snapshot_at = disks.size
      _ = save(race_to(900_400))
      if not Disk.has_snapshot() { return disks }
      disks.push(Disk.at_snapshot())
    }
  }
}

test "a club from before there was a count is read, and gets one" {
  _ = create("club", default_settings)
  saved = save(add_auk())
  io.remove("club/club.count")
  expect load("club") == saved and tally.read("club") == 2
}

test "a read-only copy of a sound club can be read" {
  _ = create("club", default_settings)
  saved = save(add_auk())
  for file in io.list_names("club") { file_details.chmod("club/{file}", 0o400) }
  file_details.chmod("club", 0o500)
  expect load("club") == saved
  expect save(race_to(900_400)) fails Problem.unreadable(_)
}

test "a race that was shown after a kill survives a power loss" {
  var ratings = Set<Int?>()
  for disk in take disks_after_a_kill() {
    with Fs, Disk, FileInfo, FileControl = take disk {
      shown = load("club")
      Disk.restart(0)
      expect load("club") == shown
      ratings.add(shown.rating("auk"))
    }
  }

  expect ratings.size == 2
}

test "a race that was shown after a kill and a failed sync survives a power loss" {
  for disk in take disks_after_a_kill() {
    with Fs, Disk, FileInfo, FileControl = take disk {
      Disk.failing_syncs = 1
      _ = load("club") catch _ {}
      Disk.failing_syncs = 0
      shown = load("club")
      Disk.restart(0)
      expect load("club") == shown
    }
  }
}

// Calling it a repeat would tell the secretary that it's saved, which a power loss could belie.
test "on a full disk after a kill, a race that's entered again isn't called a repeat too soon" {
  _ = create("club", default_settings)
  _ = save(add_auk())
  saved = save(race_to(900_400))
  finished_log = io.read("club/club.0")

  for disk in take disks_after_a_kill() {
    with Fs, Disk, FileInfo, FileControl = take disk {
      Disk.fullness = :full
      if io.read("club/club.0") == finished_log {
        // The kill came as the count was being written.
        expect save(race_to(900_400)) fails Refusal.race_exists(_)
        Disk.restart(0)
        if tally.read("club") == 2 { expect load("club") fails Problem.unreadable(_) }
        Disk.fullness = :not_full
        expect load("club") == saved
      } else {
        expect save(race_to(900_400)) fails Problem.not_saved(_)
      }
    }
  }
}

// No command makes this many changes to the disk, even if it has to recover the log.
type Point = Int where 0 <= it < 40

// What goes wrong during a command, after that many of its changes to the disk, or of its syncs.
type Mishap = nothing | kill(Point) | change_fails(Point) | syncs_fail(Point) | full

// A race's name is padded, so that records end in different blocks.
type Action = look | enter(padding: u16) | undo

type Turn { action: Action, mishap: Mishap = :nothing, power_loss_seed: u8? = none }

fn change_for(action: Action, state: Club) -> Change {
  if action is :undo and state.races.last() is some(latest) { return :undo_race(latest.name) }
  padding = if action is :enter(size) { Int(size) % 5000 } else { 0 }
  before = state.rating("auk") else panic("Auk was added first")
  entry = Entry { finish: :finished(3600), ratio: 1, mean: 2, before, after: before + 1 }
  :add_race(Race {
    name: name("{state.races.size}{"x".repeat(padding)}"),
    fleet_time: 3,
    entries: Map.of_pairs([("auk", entry)]),
  })
}

fn arrange(edit disk: FakeDisk, mishap: Mishap) {
  disk.snapshot_at = if mishap is :kill(point) { point } else { -1 }
  disk.failing_changes = if mishap is :change_fails(point) { [point] } else { [] }
  disk.syncs_before_failure = if mishap is :syncs_fail(point) { point } else { none }
  disk.fullness = if mishap is :full { :full } else { :not_full }
}

// Given the clubs that the secretary could expect to find before a turn, returns those after it.
fn take_turn(turn: Turn, earlier: List<Club>) -> List<Club> {
  var possible = copy earlier, attempted = List<Club>()
  {
    if turn.action is :look {
      shown = load("club")
      expect earlier.has(shown)
      possible = [shown]
    } else {
      _ = update("club", found => {
        expect earlier.has(found)
        change = change_for(turn.action, found)
        var next = copy found
        next.apply(copy change)
        attempted.push(next)
        change
      })

      possible = attempted
    }
  } catch Problem(problem) {
    expect turn.mishap is not :nothing
    if problem is :maybe_saved(_) { possible.extend(attempted) }
  }

  // A run that was killed told nobody anything.
  if Disk.has_snapshot() { earlier + attempted } else { possible }
}

// Fails the test if a change that was reported or shown is lost, or a failed one turns up.
fn play(turns: [Turn]) {
  var disk = FakeDisk.new(), possible = List<Club>()
  with Fs, Disk, FileInfo, FileControl = edit disk {
    _ = create("club", default_settings)
    possible.push(save(add_auk()))
  }

  for turn in turns {
    arrange(edit disk, turn.mishap)
    with Fs, Disk, FileInfo, FileControl = edit disk { possible = take_turn(turn, possible) }
    if disk.has_snapshot() { disk = disk.at_snapshot() }
    arrange(edit disk, :nothing)
    if turn.power_loss_seed is some(seed) { disk.restart(seed) }
  }

  disk.restart(0)
  with Fs, Disk, FileInfo, FileControl = edit disk { expect possible.has(load("club")) }
}

fn each_mishap(changes: Point) -> Mishap {
  point = each(0..changes)
  each(Mishap.kill(point), Mishap.change_fails(point), Mishap.syncs_fail(point))
}

test "whatever goes wrong in a save and then in a read, what's shown next is never lost" {
  // A save makes 15 changes to the disk, and a read that has to recover the log makes under 28.
  play([
    Turn { action: :enter(0), mishap: each_mishap(16) },
    Turn { action: :look, mishap: each_mishap(28) },
    Turn { action: :look },
  ])
}

test "a save in doubt that was then shown to be missing doesn't come back" {
  play([
    Turn { action: :enter(0), mishap: :syncs_fail(3) },
    Turn { action: :look, power_loss_seed: u8(each(0..20)) },
    Turn { action: :look },
  ])
}

test "through any run of mishaps, what was reported or shown is never lost" (turns: List<Turn>) {
  play(turns)
}
