// Saves a file that several cores write at once, with the same steps and promises as `io.save`: a
// hidden draft is written and synced, takes the file's name, and the folder is synced.
// `io.save_with` won't do, since it takes its bytes in order and on one core.
import file_details
import io
import system { Disk, OpenFile }

// A file of `size` bytes was refused, since its disk had only `free`.
pub data NoRoom { path: Text, size: Size, free: Int }

pub fn NoRoom.message(self) -> Text {
  "{@path} would take {@size.with_commas()} bytes, but its disk has only {@free.with_commas()} free"
}

// `fill` may write in any order, `size` bytes in all. `last_check` runs just before the draft takes
// the file's name, and can stop that by failing. Returns false, and does nothing, if `path` is a
// link or can't have a draft. `io.save_with` then knows what to do, or what to say.
pub fn save<E>(
  path: Path,
  size: Size,
  fill: fn(io.File) fails E | io.Error,
  last_check: fn() fails E | io.Error,
) -> Bool {
  if is_among_devices("{path}") or Disk.save_target(path) is not :same { return false }
  name = path.name() else return false
  :ok(folder) = Disk.open_to_change(:path(path)) else return false
  :ok(handle) = Disk.draft(folder, name.bytes, :writable, none) else return false

  draft = io.File.of(handle, "{path}")
  complete(draft, size, fill, last_check) catch e {
    _ = Disk.unlink(draft.handle)  // If this fails too, the next save removes it.
    fail e
  }

  io.sync_parent(path)
  true
}

fn is_among_devices(path: Str) -> Bool {
  path.starts_with("/dev/") and not path.starts_with("/dev/shm/")
}

fn complete<E>(
  draft: io.File,
  size: Size,
  fill: fn(io.File) fails E | io.Error,
  last_check: fn() fails E | io.Error,
) {
  // A draft only takes the file's name once it has been filled, and synced after that.
  claim before Disk.publish(_, _, _) {
    fill_draft returned _ and after fill_draft returned _ { io.File.sync returned _ }
  }

  claim if succeeds { Disk.publish returned :done }

  // Nothing is written or set aside until the disk has been asked, nor if it has too little room.
  claim before fill_draft(_, _) { Disk.free_space called and may_fit(size) }
  claim before Disk.reserve(_, _, _) { Disk.free_space called and may_fit(size) }

  // Starting a draft removes one that a kill left, so only now is that one's room counted as free.
  // Writes are quicker where there's room set aside.
  if check_room(draft.handle, draft.name, size) { _ = Disk.reserve(draft.handle, 0, size) }

  fill_draft(draft, fill)
  draft.sync()
  last_check()
  match Disk.publish(draft.handle, false, false) {
    :done => {}
    :failed(reason) => fail draft.error(reason)
    else => fail draft.error(:other)
  }
}

// Fails if `size` bytes won't fit where a save to `path` goes, which for a link may be another
// disk.
pub fn check_room_at(path: Path, size: Size) {
  claim succeeds == may_fit(size)

  target = file_details.resolve_link(path) catch _ { return }
  :ok(folder) = Disk.open_to_change(:path(target)) else return
  _ = check_room(folder, "{path}", size)
}

// Fails if `size` bytes won't fit on the disk that has `place`. Returns false if it doesn't say.
fn check_room(place: OpenFile, path: Str, size: Size) -> Bool {
  :ok(free) = Disk.free_space(place) else return false
  if size > free { fail NoRoom { path, size, free } }
  true
}

// The system hasn't said that there's less than `size` free.
spec fn may_fit(size: Int) -> Bool {
  every Disk.free_space(_) returned answer { answer is not :ok(free) or size <= free }
}

// A claim can name this function's calls, but not those of `fill`.
fn fill_draft<E>(draft: io.File, fill: fn(io.File) fails E | io.Error) { fill(draft) }
