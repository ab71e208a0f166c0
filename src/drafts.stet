// Saves a file whole or not at all, with the same steps and promises as `io.save`: a hidden draft
// is written and synced, takes the file's name, and the folder is synced.
//
// There are two ways. In place, several cores write to a draft of our own at once. In order,
// `io.save_with` takes the bytes on one core, which is slower. But only it can follow a link, and
// it knows what to do, or what to say, wherever else we can't have a draft.
import file_details
import io
import system { Disk, OpenFile }

// A file of `size` bytes was refused, since its disk had only `free`.
pub data NoRoom { path: Text, size: Size, free: Int }

pub fn NoRoom.message(self) -> Text {
  "{@path} would take {@size.with_commas()} bytes, but its disk has only {@free.with_commas()} free"
}

// Saves `size` bytes, which either `in_place` writes to a file or `in_order` passes on. Either way
// starts by checking for room, and ends with `last_look`, which can fail to keep the old file.
pub fn save<E>(
  path: Path,
  size: Size,
  in_place: fn(io.File) fails E | io.Error,
  in_order: fn(fn([u8]) fails io.Error) fails E | io.Error,
  last_look: fn() fails E | io.Error,
) {
  if not is_among_devices("{path}")
      and Disk.save_target(path) is :same
      and path.name() is some(name)
      and Disk.open_to_change(:path(path)) is :ok(folder)
      and Disk.draft(folder, name.bytes, :writable, none) is :ok(handle) {
    save_in_place(path, io.File.of(handle, "{path}"), size, in_place, last_look)
  } else {
    save_in_order(path, size, in_order, last_look)
  }
}

// A draft that took a device's name would replace the device, so `io.save` never makes one in /dev.
// It makes an exception for /dev/shm, which is a disk of ordinary files.
fn is_among_devices(path: Str) -> Bool {
  path.starts_with("/dev/") and not path.starts_with("/dev/shm/")
}

fn save_in_place<E>(
  path: Path,
  draft: io.File,
  size: Size,
  fill: fn(io.File) fails E | io.Error,
  last_look: fn() fails E | io.Error,
) {
  complete(draft, size, fill, last_look) catch e {
    _ = Disk.unlink(draft.handle)  // If this fails too, the next save removes it.
    fail e
  }

  io.sync_parent(path)
}

fn complete<E>(
  draft: io.File,
  size: Size,
  fill: fn(io.File) fails E | io.Error,
  last_look: fn() fails E | io.Error,
) {
  // A draft only takes the file's name once it has been filled, and synced after that.
  claim before Disk.publish(_, _, _) {
    fill_draft returned _ and after fill_draft returned _ { io.File.sync returned _ }
  }

  claim if succeeds { Disk.publish returned :done }

  // Nothing is written or set aside until the disk has been asked, nor if it has too little room.
  claim before fill_draft(_, _) { Disk.free_space called and may_fit(size) }
  claim before Disk.reserve(_, _, _) { Disk.free_space called and may_fit(size) }

  // Starting a draft removes one that a kill left, so only now is that one's room counted as free.
  // Writes are quicker where there's room set aside.
  if check_room(draft.handle, draft.name, size) { _ = Disk.reserve(draft.handle, 0, size) }

  fill_draft(draft, fill)
  draft.sync()
  last_look()
  match Disk.publish(draft.handle, false, false) {
    :done => {}
    :failed(reason) => fail draft.error(reason)
    else => fail draft.error(:other)
  }
}

fn save_in_order<E>(
  path: Path,
  size: Size,
  fill: fn(fn([u8]) fails io.Error) fails E | io.Error,
  last_look: fn() fails E | io.Error,
) {
  io.save_with(path, add => {
    check_room_at(path, size)  // By now, a draft that a kill left has been removed.
    fill(add)
    last_look()  // This has to come before the sync, since `io.save_with` gives no later chance.
  }) catch io.Error(error) {
    // A disk may be too full even for an empty draft.
    if error.reason is :full { check_room_at(path, size) }
    fail error
  }
}

// Fails if `size` bytes won't fit where a save to `path` goes, which for a link may be another
// disk.
fn check_room_at(path: Path, size: Size) {
  claim succeeds == may_fit(size)

  target = file_details.resolve_link(path) catch _ { return }
  :ok(folder) = Disk.open_to_change(:path(target)) else return
  _ = check_room(folder, "{path}", size)
}

// Fails if `size` bytes won't fit on the disk that has `place`. Returns false if it doesn't say.
fn check_room(place: OpenFile, path: Str, size: Size) -> Bool {
  :ok(free) = Disk.free_space(place) else return false
  if size > free { fail NoRoom { path, size, free } }
  true
}

// The system hasn't said that there's less than `size` free.
spec fn may_fit(size: Int) -> Bool {
  every Disk.free_space(_) returned answer { answer is not :ok(free) or size <= free }
}

// A claim can name this function's calls, but not those of `fill`.
fn fill_draft<E>(draft: io.File, fill: fn(io.File) fails E | io.Error) { fill(draft) }
