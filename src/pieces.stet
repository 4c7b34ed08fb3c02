// Reads the grid a piece at a time, and streams it through a Burner.
import io
import ./burner { Burner }
import ./words

pub const piece_size = 1 << 16  // The header has to be within the first piece.

// Buffers the next piece of the input, which has only whole words, and returns its size. That's 0
// only at the end.
pub fn fill_piece(edit input: io.Reader) -> Size {
  var wanted = piece_size
  while input.fill(wanted) >= wanted {
    size = words.finished(input.buffered()).size
    if size > 0 { return size }
    wanted *= 2
  }

  input.buffered().size
}

pub fn burn_cells(
  edit input: io.Reader,
  edit burner: Burner,
  write_grid: fn([u8]) fails io.Error,
  write_conflicts: fn([u8]) fails io.Error,
) {
  claim if succeeds { Burner.finish returned _ and Burner.feed never failed }

  write_grid(input.buffered()[..burner.header.size])
  input.skip(burner.header.size)

  var output = List<u8>()
  loop {
    size = fill_piece(edit input)
    if size == 0 { break }
    burner.feed(input.buffered()[..size], edit output)
    write_grid(output)
    output.clear()
    write_conflicts(burner.take_conflicts())
    input.skip(size)
  }

  burner.finish()
  write_conflicts(burner.take_conflicts())
}
