// reshuffle [FILE]
import cli
import io
import ./office { Office }

// Makes space for unplaced meetings by moving others between rooms.
data Options {
  file: cli.File?,  // the rooms and bookings, as JSON (default: standard input)
}

Options is cli.Cli { file as "FILE" }

const bad_input: u8 = 2
const lost_output: u8 = 3

fn read_office(file: cli.File?) -> Office {
  Office.read(io.reader_or_stdin(file?.path()).read_all())
}

fn main() -> u8 {
  options = cli.read<Options>("reshuffle") catch e { return cli.report(e) }
  office = read_office(options.file) catch e { return io.report(bad_input, "reshuffle: {e}") }

  output = "{office.rooms.size} rooms, {office.bookings.size} bookings\n"
  io.write_stdout(output) catch e {
    return io.report(lost_output, "reshuffle: the output is incomplete: {e}")
  }

  0
}
