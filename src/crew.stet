// Shares out a file's bands among the cores. One more thread syncs the bands that are finished,
// since the disk would otherwise be idle until the last of them, and it's the slowest part of an
// export.
import cores
import io
import system { Disk }
import tasks
import ./adler { Sums }
import ./hole { BadInput }

// More than this would only wait for each other, since a file takes one write at a time.
const max_writers = 8

const band_ended = tasks.Notify.new()

locked port Bands = Progress { begin, end, next_step, outcome }

// Calls `write` once for each band, and returns their sums joined in order. If several bands fail,
// it fails as the first of them did.
pub fn write_bands(
  file: io.File,
  count: Size,
  write: concurrent fn(Int) -> Sums fails BadInput | io.Error,
) -> Sums {
  writers = min(writer_count(cores.count()), count)
  with Bands = Progress { count } {
    cores.each(writers + 1, core => {
      if core == writers { keep_syncing(file) } else { keep_writing(write) }
    })

    // A cancel stops the writers between bands.
    if tasks.is_canceled() { fail file.error(:canceled) }

    match Bands.outcome() {
      :done(sums) => sums
      :failed(bad) => fail bad
    }
  }
}

// Syncing goes better with a core to itself, if there's one to spare.
fn writer_count(core_count: Int) -> Int {
  if core_count <= 2 { core_count } else { min(core_count - 1, max_writers) }
}

fn keep_writing(write: concurrent fn(Int) -> Sums fails BadInput | io.Error) {
  // A core only writes a band that it was given, and only calls it done once it's written.
  claim before write_band(index, _) { last Bands.begin returned some(given) and given == index }
  claim before Bands.end(index, outcome) {
    if outcome is :done(sums) {
      any write_band(written, _) returned got { written == index and got == sums }
    }
  }

  // Nothing else here waits, so without a yield the main core would never hear of a signal.
  while tasks.yield_now() and Bands.begin() is some(index) {
    Bands.end(index, Outcome.done(write_band(index, write)) catch BadInput(bad) { :failed(bad) })
  }
}

// A claim can name this function's calls, but not those of `write`.
fn write_band(index: Int, write: concurrent fn(Int) -> Sums fails BadInput | io.Error) -> Sums {
  write(index)
}

fn keep_syncing(file: io.File) {
  // The system may report a lost write only once, so the last sync can't be left to find it.
  claim if succeeds {
    every Disk.sync(_, _) returned outcome { outcome is not :failed(_) }
  }

  while band_ended.wait_for_item(() => Bands.next_step()) is :ok(:sync) {
    // This leaves out the file's times, which the sync that ends a save takes care of.
    if Disk.sync(file.handle, false) is :failed(reason) { fail file.error(reason) }
  }
}

type Outcome = done(Sums) | failed(BadInput)
type Step = sync | stop

// Bands begin in order, and end in any order. `so_far` is for the first `joined` of them, and later
// ones wait in `early`.
type Progress {
  count: Size,
  begun: Size = 0,
  joined: Size = 0,
  so_far: Outcome = :done(Sums {}),
  early: Map<Int, Outcome> = Map(),
  has_unsynced: Bool = false,
  ended: ProofOnly<List<(Int, Outcome)>> = proof_only([]),
  parts: ProofOnly<List<Sums>> = proof_only([]),
}
  claim @begun <= @count
  claim every index, outcome in @early { @ended.has((index, outcome)) }
  claim if @so_far is :done(sums) { @parts.size == @joined and @are_joined_in(sums) }

// The sums are those of the first bands, joined in order, and each of those bands ended well.
spec fn Progress.are_joined_in(self, sums: Sums) -> Bool {
  sums == joined(@parts) and every index, part in @parts { @ended.has((index, :done(part))) }
}

spec fn joined(parts: [Sums]) -> Sums {
  last = parts.last() else return Sums {}
  joined(parts[..parts.size - 1]).join(last)
}

fn Progress.is_over(self) -> Bool { @joined == @count or @so_far is :failed(_) }

fn Progress.begin(edit self) -> Int? {
  // Each band is given out once, and none is skipped.
  claim result == if old @begun < @count and not (old self).is_over() { old @begun } else { none }
  claim @begun == old @begun + Int(result is not none)

  if @begun == @count or @is_over() { return none }
  @begun += 1
  @begun - 1
}

fn Progress.end(edit self, index: Int, take outcome: Outcome) {
  claim @ended == old @ended + [(index, old outcome)]

  @ended = proof_only(@ended + [(index, outcome)])
  @early[index] = outcome
  while @so_far is :done(sums) and @early.swap_remove(@joined) is some(next) {
    @parts = proof_only(if next is :done(part) { @parts + [part] } else { @parts })
    @so_far = if next is :done(later) { :done(sums.join(later)) } else { next }
    @joined += 1
  }

  @has_unsynced = true
  band_ended.wake_all()
}

// Returns none if the thread that syncs has to wait.
fn Progress.next_step(edit self) -> Step? {
  if @is_over() { return :stop }
  if replace(edit @has_unsynced, false) { :sync } else { none }
}

fn Progress.outcome(self) -> Outcome {
  require @is_over()
  claim if result is :done(sums) { @parts.size == @count and @are_joined_in(sums) }

  @so_far
}
