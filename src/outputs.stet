// Writes an output so that a cancel is noticed, and two files so that both are replaced or neither.
import exec
import file_changes
import io
import system { Disk }
import tasks

const canceled = tasks.Notify.new()

// A file is saved whole, and the rest are streams, which are written as the run goes. `other` is a
// device, a descriptor with a file behind it, or a link to any stream.
pub type Output = file(Path) | stdout | pipe(Path) | other(Path)

// No path stands for standard output.
pub fn Output.at(name: Path?) -> Output {
  path = name else return :stdout
  if path.display() is "/dev/stdout" | "/dev/fd/1" { return :stdout }
  is_link = io.stat_no_follow(path)?.kind == :link
  match io.stat(path)?.kind else :file {
    :file if not is_link or Disk.save_target(path) is :other(_) => :file(path)
    :pipe if not is_link or is_descriptor(path) => :pipe(path)
    else => :other(path)
  }
}

fn is_descriptor(path: Path) -> Bool {
  ["/dev/fd/", "/proc/self/fd/", "/dev/stderr"].any(start => path.display().starts_with(start))
}

// save_or_print blocks while nobody reads a pipe, and then a cancel isn't noticed. The other two
// wait instead, but output_to refuses what's `other`.
pub fn Output.write<E>(self, fill: fn(fn([u8]) fails io.Error) fails E | io.Error) {
  match self {
    :stdout => fill(bytes => io.write_stdout(bytes))
    :pipe(path) => exec.output_to(path, fill)
    :file(path) | :other(path) => io.save_or_print(path, fill)
  }
}

// A cancel only reaches the work of filling and syncing the two files. After that, both are put in
// place. The list goes first, so a new grid never appears without its conflicts, and `between` may
// still refuse the grid.
pub fn save_both<E>(
  grid: Path,
  list: Path,
  between: fn() fails E | io.Error,
  fill: fn(fn([u8]) fails io.Error, fn([u8]) fails io.Error) fails E | io.Error,
) {
  holding_cancel(cancel => file_changes.save_by_writer(grid, grid_file => {
    file_changes.save_by_writer(list, list_file => tasks.cancel_on_wake(canceled, () => {
      if cancel.was_woken() { fail io.error(grid, :canceled) }
      fill(bytes => grid_file.add(bytes), bytes => list_file.add(bytes))
      grid_file.sync()
      list_file.sync()
    }))

    between()
  }))
}

// Runs `work` to its end. If the caller is canceled meanwhile, that only wakes `canceled`.
fn holding_cancel<E>(work: fn(tasks.Watch) fails E) {
  canceled.watch(
    cancel => tasks.cancel_when(
      () => tasks.uncanceled(forever, () => work(cancel)),
      () => {
        _ = tasks.sleep(forever)
        canceled.wake_all()
      },
    )
  )
}
