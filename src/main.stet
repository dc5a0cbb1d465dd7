// reshuffle [--from REPORT] [--now TIME] [--json] [--max-chain N] [--max-tries N] [FILE]
import cli
import io
import ./announcement { Announcement }
import ./calendar { BadMeeting }
import ./json_report
import ./office { Office, have_distinct_names }
import ./plan { BadPlan }
import ./recurrence { is_dateless, meeting_count }
import ./report
import ./reshuffle { reshuffle }
import ./roombook { BadSeries, Roombook }
import ./search { Bounds, ChainLength, Tries }
import ./suitable { BadFilter }
import ./wall_time { WallTime }

// Makes space for unplaced meetings by moving others between rooms.
data Options {
  file: cli.File?,             // the rooms and bookings, as JSON (default: standard input)
  from: cli.File?,             // start from the rooms in an earlier run's JSON, not from first fit
  now: WallTime?,              // leave meetings that have started by TIME where they are
  json: Bool,                  // print JSON, with both schedules in full
  max_chain: ChainLength = 4,  // allow chains of up to N relocations
  max_tries: Tries = 1000,     // give up on a meeting after trying N relocations
}

Options is cli.Cli { file as "FILE", from as "--from REPORT", now as "--now TIME" }

const invalid_schedule: u8 = 1
const bad_input: u8 = 2
const lost_output: u8 = 3

fn read_office(file: cli.File?) -> Office {
  Office.read(io.reader_or_stdin(file?.path()).read_all())
}

fn read_announcement(file: cli.File) -> Announcement { Announcement.read(io.read(file.path())) }

fn main() -> u8 {
  // The report that's written is the whole of one, for a reshuffle of the office that was read.
  claim before io.write_stdout(written) {
    any reshuffle(asked, _, start, _) returned planned {
      (read_office returned asked)
        and (if start is some(announcement) { read_announcement returned announcement })
        and (written == report.as_text(planned).bytes
          or written == json_report.as_json(planned).bytes)
    }
  }

  // No series is expanded, and so held in memory, if it's longer than the limit. Nor is one
  // with no date, which no report would mention.
  claim before Roombook.schedule(asked) {
    every booking in asked.bookings { meeting_count(booking) <= 1000 and not is_dateless(booking) }
  }

  // An announced room is known by its name, so no two rooms may share one.
  claim before reshuffle(asked, _, _, _) { have_distinct_names(asked.rooms) }

  // The time is the one that the user gave, if any, and never the computer's.
  claim before reshuffle(_, _, _, now) {
    any cli.read<Options> returned given { now == given.now }
  }

  claim never uses Clock

  options = cli.read<Options>("reshuffle") catch e { return cli.report(e) }
  office = read_office(options.file) catch e { return io.report(bad_input, "reshuffle: {e}") }

  var from: Announcement? = none
  if options.from is some(file) {
    from = read_announcement(file) catch e {
      return match e {
        io.Error(unreadable) => io.report(bad_input, "reshuffle: {unreadable}")
        else => io.report(bad_input, "reshuffle: {file}: {e}")
      }
    }
  }

  bounds = Bounds { max_chain: options.max_chain, max_tries: options.max_tries }
  outcome = reshuffle(office, bounds, from, options.now) catch e {
    return match e {
      BadSeries(series) => io.report(bad_input, "reshuffle: {series}")
      BadMeeting(fault) =>
        io.report(invalid_schedule, "reshuffle: the old schedule is invalid: {fault}")
      BadFilter(fault) =>
        io.report(invalid_schedule, "reshuffle: the old schedule is invalid: {fault}")
      BadPlan(fault) => io.report(invalid_schedule, "reshuffle: {fault}")
    }
  }

  output = if options.json { json_report.as_json(outcome) } else { report.as_text(outcome) }
  io.write_stdout(output) catch e {
    return io.report(lost_output, "reshuffle: the output is incomplete: {e}")
  }

  0
}
