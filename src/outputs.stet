// Writes the grid and its list of conflicts, so that a run replaces both files or neither.
import file_changes
import io
import system { Disk }
import tasks

const canceled = tasks.Notify.new()

// Gives `fill` a function that adds to the grid, and one that adds to the list. The grid goes to
// standard output if it has no path. If both are files, `between` may refuse the grid once the list
// is in place.
pub fn write_both<E>(
  grid: Path?,
  list: Path,
  between: fn() fails E | io.Error,
  fill: fn(fn([u8]) fails io.Error, fn([u8]) fails io.Error) fails E | io.Error,
) {
  // The inner output is finished first, so a file isn't replaced if a stream's last bytes are lost.
  if not is_saved(list) {
    write(grid, add_to_grid => write(list, add_to_list => fill(add_to_grid, add_to_list)))
  } else if grid is some(path) and is_saved(path) {
    save_both(path, list, between, fill)
  } else {
    write(list, add_to_list => write(grid, add_to_grid => fill(add_to_grid, add_to_list)))
  }
}

// Whether an output is a file that's saved whole, and not a stream that's written as the run goes.
// An open descriptor is a link that has no target to save.
fn is_saved(path: Path) -> Bool {
  if is_stdout(path) or (io.stat(path)?.kind else :file) != :file { return false }
  io.stat_no_follow(path)?.kind != :link or Disk.save_target(path) is :other(_)
}

fn is_stdout(path: Path) -> Bool { path.display() is "/dev/stdout" | "/dev/fd/1" }

// Ordinary printing blocks while nobody reads, and then a signal isn't noticed. write_stdout waits
// instead.
fn write<E>(out: Path?, fill: fn(fn([u8]) fails io.Error) fails E | io.Error) {
  if out is none { fill(bytes => io.write_stdout(bytes)) } else { io.save_or_print(out, fill) }
}

// A cancel only reaches the work of filling and syncing the two files. After that, both are put in
// place. The list goes first, so a new grid never appears without its conflicts.
fn save_both<E>(
  grid: Path,
  list: Path,
  between: fn() fails E | io.Error,
  fill: fn(fn([u8]) fails io.Error, fn([u8]) fails io.Error) fails E | io.Error,
) {
  holding_cancel(cancel => file_changes.save_by_writer(grid, grid_file => {
    file_changes.save_by_writer(list, list_file => tasks.cancel_on_wake(canceled, () => {
      if cancel.was_woken() { fail io.error(grid, :canceled) }
      fill(bytes => grid_file.add(bytes), bytes => list_file.add(bytes))
      grid_file.sync()
      list_file.sync()
    }))

    between()
  }))
}

// Runs `work` to its end. If the caller is canceled meanwhile, that only wakes `canceled`.
fn holding_cancel<E>(work: fn(tasks.Watch) fails E) {
  canceled.watch(
    cancel => tasks.cancel_when(
      () => tasks.uncanceled(forever, () => work(cancel)),
      () => {
        _ = tasks.sleep(forever)
        canceled.wake_all()
      },
    )
  )
}
