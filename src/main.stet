// luncheon FILE [--keep OLD [--max-moves N]] [--seed N] [--effort N]
//
// Reads the committee's list of tables, noisy spots and guests, and prints a seating plan.
import cli
import io
import system
import ./entries { Mistake }
import ./first_seating { NoSeating, seat_everyone_or_explain }
import ./old_plan { door_list_title }
import ./plan { Plan }
import ./read_luncheon { NothingToSeat, read_luncheon }
import ./read_old_plan { BadOldPlan }
import ./report { names_of_moved, report }
import ./search { improve, improve_within }

const steps_per_guest = 10_000

// At the top of this range, a search takes hours.
type Effort = Int where 1 <= it <= 10_000

// A number that's too large for a Size is more than any list has guests, so the largest will do.
data MaxMoves { guests: Size }

MaxMoves is Shown {
  fn text(self) -> Text { "{@guests}" }
}

MaxMoves is FromText {
  misfit = "must be a whole number from 0 up"

  fn read(text: Str) -> MaxMoves? { MaxMoves { guests: try text.parse_size_clamped(10) } }
}

// Seats the guests of a luncheon so that everyone has someone to talk with.
data Options {
  file: cli.FileOrDash,   // the list of tables, noisy spots and guests, or - for standard input
  keep: cli.FileOrDash?,  // a saved plan, from which as few guests as possible are moved
  max_moves: MaxMoves?,   // with --keep, move at most N guests
  seed: Int = 1,          // another number starts the search afresh, for another plan
  effort: Effort = 1,     // search N times as long
}
  where keep is not some(old_file) or old_file.text() != "-" or file.text() != "-",
    "FILE and OLD can't both be standard input",
    max_moves is none or keep is not none, "--max-moves needs --keep"

Options is cli.Cli {
  file as "FILE", keep as "--keep OLD", max_moves as "--max-moves N"
}

fn explain(reason: NoSeating) -> Text {
  match reason {
    :too_few_places(guests, places) => {
      "the list has {guests.with_noun("guest", "guests")} and {places.with_noun("place", "places")}"
    }
    :too_few_spaces(wheelchairs, spaces) => {
      "the list has {wheelchairs.with_noun("wheelchair", "wheelchairs")} and "
        + spaces.with_noun("wheelchair space", "wheelchair spaces")
    }
    :no_spaces_together(one, other) => {
      "{one} and {other} need two wheelchair spaces side by side, and no table has them"
    }
    :couples_dont_fit => {
      "there's no way to put every couple side by side, with any wheelchairs in their spaces. "
        + "Add places or wheelchair spaces, or remove a \"sits with\" request"
    }
    :promises_split_couple(one, other) => {
      "{one} and {other} sit together, but their \"sits at\" places aren't side by side"
    }
    :promises_dont_fit => {
      "the promised places leave no way to put every couple side by side, and every wheelchair in "
        + "a space. Change or remove a \"sits at\" line"
    }
  }
}

fn explain_old_plan(file: cli.FileOrDash, problem: BadOldPlan) -> Text {
  name = if file.path() is none { "standard input" } else { file.text() }
  match problem {
    :no_door_list => "{name}: expected a saved plan, with the heading \"{door_list_title}\""
    :bad_line(mistake) => "{name}: {mistake.describe()}"
  }
}

// The search is random, so this mustn't say that there's no such plan.
fn explain_limit(limit: MaxMoves, closest: Plan) -> Text {
  moved = names_of_moved(closest)
  "found no plan within --max-moves {limit.guests}. Some guests have to move because a place is "
    + "gone, or for a wheelchair, a couple or a promise. The closest plan that was found needs "
    + "--max-moves {moved.size}, and moves {moved.join(", ")}"
}

fn read_all(file: cli.FileOrDash) -> List<u8> { io.reader_or_stdin(file.path()).read_all() }

fn stop(exit_code: u8, message: Str) -> u8 {
  io.report(exit_code, "luncheon: {system.unquoted_line(message)}")
}

fn main() -> u8 {
  options = cli.read<Options>("luncheon") catch e { return cli.report(e) }
  input = read_all(options.file) catch e { return stop(2, "{e}") }
  saved_plan = options.keep.map(file => read_all(file)) catch e { return stop(2, "{e}") }
  start = seat_everyone_or_explain(read_luncheon(input, saved_plan)) catch e {
    return match e {
      Mistake(mistake) => stop(1, mistake.describe())
      BadOldPlan(problem) =>
        stop(1, explain_old_plan(options.keep else panic("it was read"), problem))
      NothingToSeat(_) => stop(1, "the list has no guests")
      NoSeating(reason) => stop(1, "can't seat everyone: {explain(reason)}")
    }
  }

  effort = options.effort * steps_per_guest
  plan = match options.max_moves {
    none => improve(start, options.seed, effort)
    some(limit) => improve_within(limit.guests, start, options.seed, effort) catch refusal {
      return stop(1, explain_limit(limit, refusal.closest))
    }
  }

  io.with_stdout(add => add(report(plan))) catch e {
    return stop(3, "the output is incomplete: {e}")
  }

  0
}
