// Saves a file that several cores write at once, with the same steps and promises as `io.save`: a
// hidden draft is written and synced, takes the file's name, and the folder is synced.
// `io.save_with` won't do, since it takes its bytes in order and on one core.
import io
import system { Disk }

// `fill` may write in any order, about `size` bytes in all. Returns false, and does nothing, if
// `path` is a link or can't have a draft. `io.save_with` then knows what to do, or what to say.
pub fn save<E>(path: Path, size: Size, fill: fn(io.File) fails E | io.Error) -> Bool {
  if is_among_devices("{path}") or Disk.save_target(path) is not :same { return false }
  name = path.name() else return false
  :ok(folder) = Disk.open_to_change(:path(path)) else return false
  :ok(handle) = Disk.draft(folder, name.bytes, :writable, none) else return false

  draft = io.File.of(handle, "{path}")
  complete(draft, size, fill) catch e {
    _ = Disk.unlink(draft.handle)  // If this fails too, the next save removes it.
    fail e
  }

  io.sync_parent(path)
  true
}

fn is_among_devices(path: Str) -> Bool {
  path.starts_with("/dev/") and not path.starts_with("/dev/shm/")
}

fn complete<E>(draft: io.File, size: Size, fill: fn(io.File) fails E | io.Error) {
  // A draft only takes the file's name once it has been filled, and synced after that.
  claim before Disk.publish(_, _, _) {
    fill_draft returned _ and after fill_draft returned _ { io.File.sync returned _ }
  }

  claim if succeeds { Disk.publish returned :done }

  // Writes are quicker where there's room set aside. If there's too little, they'll say so, while
  // a reserve that failed could hold all of the disk until then.
  if Disk.free_space(draft.handle) is :ok(free) and size < free {
    _ = Disk.reserve(draft.handle, 0, size)
  }

  fill_draft(draft, fill)
  draft.sync()
  match Disk.publish(draft.handle, false, false) {
    :done => {}
    :failed(reason) => fail draft.error(reason)
    else => fail draft.error(:other)
  }
}

// A claim can name this function's calls, but not those of `fill`.
fn fill_draft<E>(draft: io.File, fill: fn(io.File) fails E | io.Error) { fill(draft) }
