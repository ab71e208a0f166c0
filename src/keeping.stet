// Keeps an export from replacing the log, or a picture in or below the hole's folder.
import io
import ./hole { BadInput, Hole }
import ./netpbm

// Fails if `out` is the log or a picture that the log names, by any name.
pub fn refuse_own_file(opened: Hole, out: Path) {
  claim if succeeds {
    io.is_same_file(out, hole.log_path(opened.folder)) returned false
      and every picture in opened.pictures {
        io.is_same_file(out, picture.location.path) returned false
      }
  }

  if io.is_same_file(out, hole.log_path(opened.folder))
      or opened.pictures.any(picture => io.is_same_file(out, picture.location.path)) {
    fail BadInput { message: "{out} is one of the hole's own files" }
  }
}

// Fails if `out` is any picture in the folder, logged or not, by its own name or by the file that
// it leads to.
pub fn refuse_picture(folder: Path, out: Path) {
  if io.stat(out)?.kind != :file { return }  // A read from a pipe could wait forever.
  if not (io.is_within(out, folder) or is_named_in(folder, out)) { return }
  if io.open(out).read_exact(0, netpbm.magic_bytes) is some(start) and netpbm.has_magic(start) {
    fail BadInput { message: "{out} is a picture in the hole's folder, so it can't be replaced" }
  }
}

// Reports whether the name is in the folder, even if a link then leads out of it. The program may
// not read the folders above its output, so it can't just ask where those are.
fn is_named_in(folder: Path, out: Path) -> Bool {
  is_written_below("{folder}", "{out}")
    or is_written_below(io.real_path(folder), "{out}")
    or is_link_in(folder, out)
}

fn is_written_below(folder: Str, path: Str) -> Bool {
  (top, names) = (names_in(folder), names_in(path))
  folder.starts_with("/") == path.starts_with("/")
    and names.first_items(top.size) == top
    and not names[top.size..].has("..")
}

fn names_in(path: Str) -> List<Str> { path.split('/').filter(name => name != "" and name != ".") }

fn is_link_in(folder: Path, out: Path) -> Bool {
  link = io.stat_no_follow(out) else return false
  if link.kind is not :link { return false }

  // A folder that can't be listed, such as lost+found, shouldn't stop every export to a link.
  entries = io.walk(folder, _ => true, on_failure: (_, _) => {})
  entries.any(entry => entry.stat.is_same_file(link))
}
