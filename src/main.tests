// These tests run the real main on a simulated machine, to see how it reads the command line. Those
// of what it prints are in commands/.
import server/scenarios { run_command }

pub fn with_tool(scene: fn()) { scenarios.run(main, autostart: false, scene) }

test "the limit is 30 degrees unless another is given" with scenarios {
  with_tool(() => {
    job = "4/7 -s 210x297 -k 20,20,190,277"
    expect default_limit().degrees == Ratio(30)
    expect run_command(job).stdout.contains("at 30.2 degrees")
  })
}

table Mistake        | arguments: Str         | message: Str {
  no_fraction        | ""                     | "either FRACTION or --divide"
  both_targets       | "1/7 --divide 7"       | "either FRACTION or --divide"
  one_part           | "-d 1"                 | "a whole number from 2 to 64"
  too_many_parts     | "--divide 65"          | "a whole number from 2 to 64"
  negative_parts     | "-d -3"                | "a whole number from 2 to 64"
  half_a_part        | "-d 2.5"               | "a whole number from 2 to 64"
  zero               | "0"                    | "FRACTION has to be between 0 and 1"
  whole              | "7/7"                  | "FRACTION has to be between 0 and 1"
  no_denominator     | "1/0"                  | "has to be a number with no sign"
  one_side           | "1/7 -s 210"           | "has to be a width and a height"
  flat_sheet         | "1/7 -s 0x5"           | "width and height have to be above 0"
  three_sides        | "1/7 -k 0,0,1"         | "has to be LEFT,BOTTOM,RIGHT,TOP"
  backward_area      | "1/7 -k 0.6,0,0.4,1"   | "left has to be below its right"
  area_in_other_unit | "1/7 -k 20,20,190,277" | "has to be inside the sheet"
  obtuse_limit       | "1/7 -a 91"            | "from 0 to 90"
  no_pinch           | "1/7 -p 0"             | "a pinch has to be above 0"
}

test "a mistake on the command line is named, and exits with 2" with scenarios {
  with_tool(() => {
    for mistake in Mistake.all {
      result = run_command(mistake.arguments)
      expect result.stderr.contains(mistake.message)
      expect result.exit_code == 2 and result.stdout == ""
    }
  })
}
