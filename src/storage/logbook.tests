import file_details
import system { FakeDisk, FsError }
import rating/club { Refusal }
import rating/record { Boat, Entry, Name, Race, default_settings, name }
import ./log_files { log_name }

with Fs, Disk, FileInfo, FileControl = FakeDisk.new()

fn add_auk() -> Change { :add_boat(Boat { name: name("Auk"), first_rating: 900_000 }) }

// A race that only Auk entered.
fn race_to(after: Int, before: Int = 900_000, title: Str = "one") -> Change {
  entry = Entry { finish: :finished(3600), ratio: 1, mean: 2, before, after }
  :add_race(Race { name: name(title), fleet_time: 3, entries: Map.of_pairs([("auk", entry)]) })
}

fn save(change: Change) -> Club { update("club", _ => change) }

test "a club is rebuilt exactly from its log" {
  _ = create("club", Settings { cap: 500, window: 3, trim: 0 })
  _ = save(add_auk())
  raced = save(race_to(900_400))
  Disk.restart(each(0..10))
  expect load("club") == raced and raced.rating("auk") == 900_400

  undone = save(:undo_race(name("one")))
  Disk.restart(0)
  expect load("club") == undone and undone.rating("auk") == 900_000
}

test "a refused change isn't logged" {
  _ = create("club", default_settings)
  before = save(add_auk())
  expect save(race_to(999_999)) fails Refusal.breaks_the_rules(_)
  expect load("club") == before
}

test "only create makes a club, and only once" {
  expect load("club") fails Problem.no_club
  expect save(add_auk()) fails Problem.no_club
  io.make_folders("club")
  expect save(add_auk()) fails Problem.no_club
  expect io.list_names("club").is_empty()

  _ = create("club", default_settings)
  expect create("club", default_settings) fails Problem.club_exists
}

test "a log that holds nonsense, or a race that breaks a rule, is refused" {
  _ = create("club", default_settings)
  _ = save(add_auk())
  var log = wal.open_blocking("club", log_name, _ => true)
  log.append(each(copy "nonsense".bytes, bytes.encode(race_to(999_999))))
  _ = take log
  expect load("club") fails Problem.unreadable(_)
  expect save(add_auk()) fails Problem.unreadable(_)
}

// A log's file is padded with zeros, which this leaves out.
fn used_size(contents: [u8]) -> Size {
  contents.find_last_where(byte => byte != 0).map(last => last + 1) else 0
}

test "a damaged byte is reported, and never changes the club" {
  _ = create("club", default_settings)
  _ = save(add_auk())
  saved = save(race_to(900_400))
  sound = io.read("club/club.0")
  expect used_size(sound) > 0
  for at in 0..used_size(sound) {
    var damaged = copy sound
    damaged[at] ^= 1
    Fs.files["club/club.0"] = damaged
    loaded = load("club") catch Problem.unreadable(_) { continue }
    expect loaded == saved
  }
}

// What's left of a file from some point on.
type Ruin = cut | zeros | junk

fn ruined(sound: [u8], from: Size, ruin: Ruin) -> List<u8> {
  var left = copy sound[..from]
  if ruin is not :cut {
    left.grow_to(sound.size, if ruin is :zeros { 0 } else { 'x' })
  }

  left
}

test "whichever file loses its end, and wherever, the club is found whole or reported as damaged" {
  _ = create("club", default_settings)
  _ = save(add_auk())
  saved = save(race_to(900_400))
  sound = copy Fs.files
  ruin = each(Ruin.all)
  is_writing = each(false, true)
  for path, contents in sound {
    for from in 0..used_size(contents) {
      Fs.files = sound
      Fs.files[path] = ruined(contents, from, ruin)
      found = (if is_writing {
        save(:configure(default_settings))
      } else {
        load("club")
      }) catch Problem.unreadable(_) {
        continue
      }

      expect found == saved
    }
  }
}

test "a club whose log is gone isn't started afresh while its count is there" {
  _ = create("club", default_settings)
  for file in log_files.paths("club") { io.remove(file) }
  expect load("club") fails Problem.unreadable(_)
  expect create("club", default_settings) fails Problem.unreadable(_)
}

test "removing the count accepts a log that's short, and the counting starts again" {
  _ = create("club", default_settings)
  saved = save(add_auk())
  earlier = io.read("club/club.0")
  _ = save(race_to(900_400))
  Fs.files["club/club.0"] = earlier
  expect load("club") fails Problem.unreadable(
    "the log has only 2 of the 3 changes that were saved. "
      + "Restore a backup, or remove club/club.count to go on with what the log has"
  )

  io.remove("club/club.count")
  expect load("club") == saved
  _ = save(race_to(900_500))
  expect count.read("club") == 3
}

test "a log that has lost one of its files is reported as damage, and not as no club" {
  _ = create("club", default_settings)
  io.remove("club/club.0")
  expect load("club") fails Problem.unreadable(_)
  expect not io.exists("club/club.0")
  expect create("club", default_settings) fails Problem.unreadable(_)
}

test "a log that has lost only its spare file is still a club, and the next change recovers it" {
  _ = create("club", default_settings)
  io.remove("club/club.1")
  expect create("club", default_settings) fails Problem.club_exists
  saved = save(add_auk())
  expect load("club") == saved
}

test "a club from before there was a count is read, and gets one" {
  _ = create("club", default_settings)
  saved = save(add_auk())
  io.remove("club/club.count")
  expect load("club") == saved and count.read("club") == 2
}

test "a read-only copy of a sound club can be read" {
  _ = create("club", default_settings)
  saved = save(add_auk())
  for file in io.list_names("club") { file_details.chmod("club/{file}", 0o400) }
  file_details.chmod("club", 0o500)
  expect load("club") == saved
  expect save(race_to(900_400)) fails Problem.unreadable(_)
}

test "a report is refused for a failed sync, unless the disk can't be synced at all" {
  _ = create("club", default_settings)
  saved = save(add_auk())
  answers: List<FsError?> = [none, :invalid, :read_only, :other, :full, :denied, :unsupported]
  by_file = [answers[each(0..answers.size)], answers[each(0..answers.size)]]
  for answer in by_file {
    Disk.sync_yielding.answer_next(if answer is some(reason) { :failed(reason) } else { :done })
  }

  if by_file.all(answer => answer is none | some(:invalid) | some(:read_only)) {
    expect load("club") == saved
  } else {
    expect load("club") fails Problem.unreadable(_)
  }
}

// What goes wrong during a command.
type Mishap = nothing | kill | change_fails | syncs_fail | full

// Sets the mishap for the next command, after `point` of its changes to the disk, or of its syncs.
fn arrange(edit disk: FakeDisk, mishap: Mishap, point: Int = 0) {
  disk.snapshot_at = if mishap is :kill { point } else { -1 }
  disk.failing_changes = if mishap is :change_fails { [point] } else { [] }
  disk.syncs_before_failure = if mishap is :syncs_fail { point } else { none }
  disk.fullness = if mishap is :full { :full } else { :not_full }
}

// Leaves the disk as the command after the mishap finds it. With a seed, the power fails too.
fn settle(edit disk: FakeDisk, power_loss_seed: Int? = none) {
  if disk.has_snapshot() { disk = disk.at_snapshot() }
  arrange(edit disk, :nothing)
  if power_loss_seed is some(seed) { disk.restart(seed) }
}

// Returns the disks that a kill could leave, one for each step of saving a race.
fn disks_after_a_kill() -> List<FakeDisk> {
  var disks = List<FakeDisk>()
  loop {
    var disk = FakeDisk.new()
    with Fs, Disk, FileInfo, FileControl = edit disk {
      _ = create("club", default_settings)
      _ = save(add_auk())
    }

    arrange(edit disk, :kill, disks.size)
    with Fs, Disk, FileInfo, FileControl = edit disk { _ = save(race_to(900_400)) }
    if not disk.has_snapshot() { return disks }
    settle(edit disk)
    disks.push(disk)
  }
}

test "a race that was shown after a kill survives a power loss" {
  var ratings = Set<Int?>()
  for disk in take disks_after_a_kill() {
    with Fs, Disk, FileInfo, FileControl = take disk {
      shown = load("club")
      Disk.restart(0)
      expect load("club") == shown
      ratings.add(shown.rating("auk"))
    }
  }

  expect ratings.size == 2
}

test "a race that was shown after a kill and a failed sync survives a power loss" {
  for disk in take disks_after_a_kill() {
    with Fs, Disk, FileInfo, FileControl = take disk {
      Disk.failing_syncs = 1
      _ = load("club") catch _ {}
      Disk.failing_syncs = 0
      shown = load("club")
      Disk.restart(0)
      expect load("club") == shown
    }
  }
}

// Calling it a repeat would tell the secretary that it's saved, which a power loss could belie.
test "on a full disk after a kill, a race that's entered again isn't called a repeat too soon" {
  _ = create("club", default_settings)
  _ = save(add_auk())
  saved = save(race_to(900_400))
  finished_log = io.read("club/club.0")

  for disk in take disks_after_a_kill() {
    with Fs, Disk, FileInfo, FileControl = take disk {
      Disk.fullness = :full
      if io.read("club/club.0") == finished_log {
        // The kill came as the count was being written.
        expect save(race_to(900_400)) fails Refusal.race_exists(_)
        Disk.restart(0)
        if count.read("club") == 2 { expect load("club") fails Problem.unreadable(_) }
        Disk.fullness = :not_full
        expect load("club") == saved
      } else {
        expect save(race_to(900_400)) fails Problem.not_saved(_)
      }
    }
  }
}

// No command makes this many changes to the disk, even if it has to recover the log.
type Point = Int where 0 <= it < 40

// A race's name is padded, so that records end in different blocks.
type Action = look | enter(padding: u16) | undo

type Turn {
  action: Action,
  mishap: Mishap = :nothing,
  point: Point = 0,
  power_loss_seed: u8? = none,
}

fn change_for(action: Action, state: Club) -> Change {
  if action is :undo and state.races.last() is some(latest) { return :undo_race(latest.name) }
  padding = if action is :enter(size) { Int(size) % 5000 } else { 0 }
  before = state.rating("auk") else panic("Auk was added first")
  race_to(before + 1, before, "{state.races.size}{"x".repeat(padding)}")
}

// Given the clubs that the secretary could expect to find before a turn, returns those after it.
fn take_turn(turn: Turn, earlier: List<Club>) -> List<Club> {
  var possible = copy earlier, attempted = List<Club>()
  {
    if turn.action is :look {
      shown = load("club")
      expect earlier.has(shown)
      possible = [shown]
    } else {
      _ = update("club", found => {
        expect earlier.has(found)
        change = change_for(turn.action, found)
        var next = copy found
        next.apply(copy change)
        attempted.push(next)
        change
      })

      possible = attempted
    }
  } catch Problem(problem) {
    expect turn.mishap is not :nothing
    if problem is :maybe_saved(_) { possible.extend(attempted) }
  }

  // A run that was killed told nobody anything.
  if Disk.has_snapshot() { earlier + attempted } else { possible }
}

// Fails the test if a change that was reported or shown is lost, or a failed one turns up. Returns
// the disk as it's left.
fn play(turns: [Turn]) -> FakeDisk {
  var disk = FakeDisk.new(), possible = List<Club>()
  with Fs, Disk, FileInfo, FileControl = edit disk {
    _ = create("club", default_settings)
    possible.push(save(add_auk()))
  }

  for turn in turns {
    arrange(edit disk, turn.mishap, turn.point)
    with Fs, Disk, FileInfo, FileControl = edit disk { possible = take_turn(turn, possible) }
    settle(edit disk, turn.power_loss_seed.map(seed => Int(seed)))
  }

  disk.restart(0)
  with Fs, Disk, FileInfo, FileControl = edit disk { expect possible.has(load("club")) }
  disk
}

// The action goes wrong in each way, at each of its first `changes` changes to the disk.
fn each_turn(action: Action, changes: Point) -> Turn {
  Turn {
    action,
    point: each(0..changes),
    mishap: each(Mishap.kill, Mishap.change_fails, Mishap.syncs_fail),
  }
}

test "whatever goes wrong in a save and then in a read, what's shown next is never lost" {
  // A save makes 15 changes to the disk, and a read that has to recover the log makes under 28.
  _ = play([each_turn(:enter(0), 16), each_turn(:look, 28), Turn { action: :look }])
}

test "a save in doubt that was then shown to be missing doesn't come back" {
  _ = play([
    Turn { action: :enter(0), mishap: :syncs_fail, point: 3 },
    Turn { action: :look, power_loss_seed: u8(each(0..20)) },
    Turn { action: :look },
  ])
}

test "through any run of mishaps, what was reported or shown is never lost" (turns: List<Turn>) {
  _ = play(turns)
}

fn enter_race() -> Club { update("club", found => change_for(:enter(0), found)) }

// Returns the paths of the log's smaller file and its larger one. The command's tests use it too.
pub fn files_by_size(folder: Str, size_of: fn(Text) -> Size) -> (Text, Text) {
  (first, second) = ("{folder}/club.0", "{folder}/club.1")
  if size_of(first) > size_of(second) { (second, first) } else { (first, second) }
}

fn smaller_file() -> Text { files_by_size("club", file => Fs.files[file].size).0 }
fn larger_file() -> Text { files_by_size("club", file => Fs.files[file].size).1 }

// Each change is a line, and the log's other lines are ASCII. A file that isn't in use begins with
// dashes.
fn whole_changes(contents: [u8]) -> Size {
  if contents.starts_with("\n-") { return 0 }
  contents.cut_last('\n').0.split('\n').filter(line => not line.is_ascii()).size
}

// Returns the size of the file up to the end of its first `changes` changes.
fn whole_lines_size(file: Text, changes: Size) -> Size {
  contents = Fs.files[file]
  for size in 1..=contents.size {
    if contents[size - 1] == '\n' and whole_changes(contents[..size]) == changes { return size }
  }

  panic("the log has that many changes")
}

// A log that stops right after its last change, as after a kill, moves when it's next opened.
fn make_log_move() {
  file = larger_file()
  size = whole_lines_size(file, whole_changes(Fs.files[file]))
  Fs.files[file].truncate(size)
}

// Starts a club whose log has moved that many times, with a race before each move and after the
// last.
fn start_moved_club(moves: Int) {
  _ = create("club", default_settings)
  _ = save(add_auk())
  for _ in 0..moves {
    _ = enter_race()
    make_log_move()
  }

  _ = enter_race()
  expect larger_file() == "club/club.{moves % 2}"
}

// Returns the club as it stood before each change in the log, and after the last.
fn club_by_changes() -> List<Club> {
  var state = Club.new(), clubs: List<Club> = [Club.new()]
  wal.read("club", log_name, record => {
    state.apply(bytes.try_decode<Change>(record) else panic("that's a change")) catch _ {
      return false
    }

    clubs.push(state)
    true
  })

  clubs
}

// Ruins the log past `size` bytes, and returns the club that's whole in what's left, if any.
fn ruin_log(size: Size, ruin: Ruin = :cut) -> Club? {
  clubs = club_by_changes()
  file = larger_file()
  Fs.files[file] = ruined(Fs.files[file], size, ruin)
  left = max(whole_changes(Fs.files["club/club.0"]), whole_changes(Fs.files["club/club.1"]))
  if left == 0 { none } else { clubs[min(left, clubs.size - 1)] }
}

// Returns the club that a report shows, or that a change is made to.
fn club_found(is_writing: Bool) -> Club {
  if not is_writing { return load("club") }
  var seen = Club.new()
  _ = update("club", found => {
    seen = found
    :configure(found.settings)
  })

  seen
}

// The club is refused, with the remedy, unless it's whole. The remedy then gives just what's left.
fn check_cut(size: Size, ruin: Ruin, is_writing: Bool) {
  saved = load("club")
  left = ruin_log(size, ruin)
  {
    found = club_found(is_writing)
    expect found == saved and left == saved
  } catch Problem.unreadable(reason) {
    expect reason.contains("remove club/club.count to go on with what the log has")
  }

  io.remove("club/club.count")
  if left is some(whole) {
    expect club_found(is_writing) == whole
  } else {
    expect club_found(is_writing) fails Problem.no_club
    _ = create("club", default_settings)
  }

  next = save(:add_boat(Boat { name: name("Tern"), first_rating: 1_100_000 }))
  Disk.restart(0)
  expect load("club") == next and next.races == (left?.races else [])
}

test "wherever a log is cut, and however often it had moved, it goes on from its last whole change" {
  set_time_limit(120s)
  start_moved_club(each(0..=3))
  ruin = each(Ruin.cut, Ruin.zeros)
  is_writing = each(false, true)
  sound = copy Fs.files
  for size in 0..=used_size(Fs.files[larger_file()]) {
    with Fs, Disk, FileInfo, FileControl = FakeDisk.new() {
      Fs.files = sound
      check_cut(size, ruin, is_writing)
    }
  }
}

test "after any run of mishaps, a report finds the club whatever is left of its spare file" (
  turns: List<Turn>,
  spare_size: u8?,
) {
  with Fs, Disk, FileInfo, FileControl = play(turns) {
    saved = enter_race()
    spare = smaller_file()
    if spare_size is some(size) {
      Fs.files[spare].truncate(Int(size) % 64)
    } else {
      _ = Fs.files.swap_remove(spare)
    }

    expect load("club") == saved
  }
}

test "after any run of mishaps, a log that's cut goes on from its last whole change" (
  turns: List<Turn>,
  cut: u16,
  is_writing: Bool,
) {
  with Fs, Disk, FileInfo, FileControl = play(turns) {
    check_cut(Int(cut) % (used_size(Fs.files[larger_file()]) + 1), :cut, is_writing)
  }
}

test "a log that's cut after a kill in the middle of a move goes on from its last whole change" {
  var disk = FakeDisk.new()
  with Fs, Disk, FileInfo, FileControl = edit disk {
    start_moved_club(each(0..=1))
    make_log_move()
  }

  arrange(edit disk, :kill, each(0..30))
  with Fs, Disk, FileInfo, FileControl = edit disk { _ = enter_race() }
  settle(edit disk)
  with Fs, Disk, FileInfo, FileControl = edit disk { check_cut(each(40, 150), :cut, false) }
}

test "removing the count never drops a whole change that comes after damage" {
  start_moved_club(each(1..=2))
  file = larger_file()
  if each(false, true) { _ = ruin_log(whole_lines_size(file, 3) + 5) }
  io.remove("club/club.count")
  sound = copy Fs.files
  for at in 0..whole_lines_size(file, 2) {
    Fs.files = sound
    Fs.files[file][at] ^= 1
    damaged = copy Fs.files
    expect load("club") fails Problem.unreadable(_)
    expect create("club", default_settings) fails Problem.unreadable(_)
    expect Fs.files == damaged
  }
}

test "whatever interrupts going on after a cut, the next run finds just the whole changes" {
  set_time_limit(120s)
  start_moved_club(each(1..=3))
  left = ruin_log(whole_lines_size(larger_file(), 3) - each(0, 5))
  io.remove("club/club.count")
  cut = copy Fs.files
  (mishap, loses_power) = each(
    (Mishap.kill, false),
    (Mishap.kill, true),
    (Mishap.change_fails, false),
    (Mishap.syncs_fail, false),
  )
  for point in 0..changes_in_a_load() {
    var disk = FakeDisk.new()
    disk.files = cut
    arrange(edit disk, mishap, point)
    with Fs, Disk, FileInfo, FileControl = edit disk {
      {
        shown = load("club")
        expect shown == left
      } catch Problem.unreadable(_) {
        expect mishap is :change_fails | :syncs_fail
      }
    }

    settle(edit disk, if loses_power { point } else { none })
    with Fs, Disk, FileInfo, FileControl = edit disk {
      expect load("club") == left
      next = enter_race()
      Disk.restart(0)
      expect load("club") == next
    }
  }
}

fn changes_in_a_load() -> Int {
  before = Disk.changes_tried
  _ = load("club")
  Disk.changes_tried - before
}
