// foldmark FRACTION [OPTIONS]
// foldmark --divide N [OPTIONS]
//
// Reads the job from the command line, and prints the folds.
import cli
import io
import ./angle { AngleLimit }
import ./approximate { approximations }
import ./divide { divide }
import ./exact { find_exact }
import ./finish { Finish }
import ./geometry { Axis, Rect }
import ./marking { Parts }
import ./ratio { Ratio, parse }
import ./report { report, report_divisions }
import ./seams { covers_border }
import ./sheet { Sheet }

// Finds a short sequence of folds that marks an exact fraction of a sheet, such as 3/7.
data Options {
  fraction: Ratio?,
  divide: PartCount?,  // in place of FRACTION, mark all of N equal parts in one sequence
  sheet: SheetSize = SheetSize { width: Ratio(1), height: Ratio(1) },  // in any unit, as in 210x297
  along: Axis = :width,  // measure from the left edge, or from the bottom one
  keep_clean: List<Area>,  // an area that no crease may enter, from the bottom left corner
  min_angle: AngleLimit = default_limit(),  // the shallowest crossing to use as a landmark
  pinch: Ratio?,  // how far a pinch runs each way (default: 1/40 of the shorter side)
  crease: Bool,  // crease the last fold, or each division, from edge to edge if that stays clean
  both_ends: Bool,  // pinch the last fold, or each division, at both ends if that stays clean
}
  where (fraction is none) != (divide is none), "give either FRACTION or --divide, but not both",
    is_proper(fraction), "FRACTION has to be between 0 and 1"

fn is_proper(fraction: Ratio?) -> Bool {
  share = fraction else return true
  share.is_positive() and share.is_below(Ratio(1))
}

Options is cli.Cli {
  fraction as "FRACTION"
  divide as "-d --divide N"
  sheet as "-s --sheet WIDTHxHEIGHT"
  along as "--along"
  keep_clean as "-k --keep-clean LEFT,BOTTOM,RIGHT,TOP"
  min_angle as "-a --min-angle DEGREES"
  pinch as "-p --pinch LENGTH"
  crease as "-c --crease"
  both_ends as "-b --both-ends"
}

fn default_limit() -> AngleLimit { AngleLimit.of(Ratio(30)) else panic("30 is from 0 to 90") }

data PartCount { parts: Parts }

PartCount is Shown {
  fn text(self) -> Text { "{@parts}" }
}

PartCount is FromText {
  misfit = "has to be a whole number from 2 to 64"
  fn read(text: Str) -> PartCount? { PartCount { parts: try Parts.of(try text.parse_digits(10)) } }
}

data SheetSize { width: Ratio, height: Ratio }

SheetSize is Shown {
  fn text(self) -> Text { "{@width}x{@height}" }
}

SheetSize is FromText {
  misfit = "has to be a width and a height, such as 210x297 or 8.5x11"
  fn read(text: Str) -> SheetSize? {
    (width, height) = text.cut('x')
    SheetSize { width: try parse(width), height: try parse(try height) }
  }
}

data Area { rect: Rect }

Area is Shown {
  fn text(self) -> Text { "{@rect.left},{@rect.bottom},{@rect.right},{@rect.top}" }
}

Area is FromText {
  misfit = "has to be LEFT,BOTTOM,RIGHT,TOP in the sheet's unit, such as 20,20,190,277"
  fn read(text: Str) -> Area? {
    [some(left), some(bottom), some(right), some(top)] = text.split(',').map(parse) else return none
    Area { rect: Rect { left, bottom, right, top } }
  }
}

spec fn is_sheet_for(options: Options, sheet: Sheet) -> Bool {
  sheet.bounds.right == options.sheet.width
    and sheet.bounds.top == options.sheet.height
    and sheet.limit == options.min_angle
    and (options.pinch is none or options.pinch == sheet.reach)
    and every area in options.keep_clean {
      sheet.protected.has(area.rect) and every other in options.keep_clean {
        covers_border(sheet.protected, area.rect, other.rect)
      }
    }
}

spec fn is_finish_for(options: Options, finish: Finish) -> Bool {
  finish.full_crease == options.crease and finish.both_ends == options.both_ends
}

fn main() -> u8 {
  // The report is about the job that was asked for.
  claim before report(used, along, fraction, longest, shorter) {
    any cli.read<Options>(_, _, _, _, _) returned asked {
      is_sheet_for(asked, used)
        and along == asked.along
        and asked.fraction == fraction
        and (if longest is some(plan) { is_finish_for(asked, plan.finish) })
        and every plan in shorter { is_finish_for(asked, plan.finish) }
    }
  }

  claim before report_divisions(marking) {
    any cli.read<Options>(_, _, _, _, _) returned asked {
      is_sheet_for(asked, marking.paper.sheet)
        and marking.axis == asked.along
        and asked.divide is some(count)
        and marking.parts == count.parts
        and is_finish_for(asked, marking.finish)
    }
  }

  claim before print_help(request) { request.reason == :help }
  claim if result <= 1 and print_help never called {
    (any report(_, _, _, found, _) returned _ { (result == 0) == (found is not none) })
      or any report_divisions(marking) returned _ {
        (result == 0) == every division in marking.divisions { division.step is not none }
      }
  }

  options = cli.read<Options>("foldmark", prints_help: false) catch e {
    return if e.reason == :help { print_help(e) } else { refuse(e) }
  }

  (size, axis) = (options.sheet, options.along)
  areas = options.keep_clean.map(area => area.rect)
  sheet = Sheet(size.width, size.height, areas, options.min_angle, options.pinch) catch e {
    return refuse(cli.invalid("foldmark", e.message))
  }

  finish = Finish { full_crease: options.crease, both_ends: options.both_ends }
  (text, is_marked) = if options.divide is some(count) {
    marking = divide(sheet, axis, count.parts).finished(finish)
    (report_divisions(marking), marking.is_complete())
  } else {
    target = options.fraction else panic("one of the two is given")
    exact = find_exact(sheet, axis, target)?.finished(finish)
    simpler = approximations(sheet, axis, target, exact).map(plan => plan.finished(finish))
    (report(sheet, axis, target, exact, simpler), exact is not none)
  }

  print(text, if is_marked { 0 } else { 1 })
}

fn refuse(mistake: cli.Error) -> u8 {
  claim if mistake.reason != :help { result == 2 }

  cli.report(mistake)
}

fn print_help(request: cli.Error) -> u8 {
  print(request.help.map(line => "{line.unquoted()}\n").join(""), 0)
}

// All of the output goes through here. Returns the exit code, which is 3 if any was lost.
fn print(text: Str, exit_code: u8) -> u8 {
  claim result == exit_code or result == 3

  io.with_stdout(add => add(text)) catch e {
    return io.report(3, "foldmark: the output is incomplete: {e}")
  }

  exit_code
}
