// These tests run the real main on a simulated machine.
import server/scenarios { CommandResult, run_command, write_file }
import ./helpers { route }

fn with_tool(scene: fn()) { scenarios.run(main, autostart: false, scene) }

test "a file's report is printed in columns" with scenarios {
  with_tool(() => {
    write_file("job", "{route}\nprint \"Whole road\" 50+00 - 10+00\nprint 2 in as mm\n")
    expect run_command("job")
      == CommandResult { stdout: "Whole road  3,900.00  ft\n2 in           50.80  mm\n" }
    expect run_command("-", input: route) == CommandResult {}
  })
}

test "a station in a gap is shown with its line and its break, and nothing is printed"
    with scenarios {
  with_tool(() => {
    write_file("job", "{route}\nprint 1 ft\nprint 20+00 - 13+50\n")
    expected = """
      job:5:15: error: station 13+50 doesn't exist: it falls in the gap of break creek
          5 | print 20+00 - 13+50
            |               ^^^^^
      job:2:1: note: break creek jumps forward from 12+00 to 15+00
          2 | break creek: 12+00 back = 15+00 ahead
            | ^^^^^^^^^^^^^^^^^^^^^^^^^^^^^^^^^^^^^
      """
    expect run_command("job") == CommandResult { exit_code: 1, stderr: "{expected}\n" }
  })
}

test "a repeated station is shown with the ways to write it" with scenarios {
  with_tool(() => {
    expected = """
      <stdin>:4:7: error: station 29+00 occurs twice: write `29+00 before mill` or `29+00 after mill`
          4 | print 29+00
            |       ^^^^^
      <stdin>:3:1: note: break mill jumps back from 30+00 to 28+00
          3 | break mill: 30+00 back = 28+00 ahead
            | ^^^^^^^^^^^^^^^^^^^^^^^^^^^^^^^^^^^^
      """
    expect run_command("-", input: "{route}\nprint 29+00")
      == CommandResult { exit_code: 1, stderr: "{expected}\n" }
  })
}

test "a break that's entered twice is shown with both of its lines" with scenarios {
  with_tool(() => {
    expected = """
      <stdin>:4:1: error: break mill2 has the same stations as break mill: enter each break once
          4 | break mill2: 30+00 back = 28+00 ahead
            | ^^^^^^^^^^^^^^^^^^^^^^^^^^^^^^^^^^^^^
      <stdin>:3:1: note: break mill jumps back from 30+00 to 28+00
          3 | break mill: 30+00 back = 28+00 ahead
            | ^^^^^^^^^^^^^^^^^^^^^^^^^^^^^^^^^^^^
      """
    lines = "break mill2: 30+00 back = 28+00 ahead\nprint 10+00 to 50+00"
    expect run_command("-", input: "{route}\n{lines}")
      == CommandResult { exit_code: 1, stderr: "{expected}\n" }
  })
}

test "a range that runs backward is marked as a whole, and nothing is printed" with scenarios {
  with_tool(() => {
    expected = """
      <stdin>:5:16: error: this range runs backward: its end comes first along the road
          5 | print "Behind" 31+00 to 29+00
            |                ^^^^^^^^^^^^^^
      """
    lines = "print \"Fine\" 28+50 after mill to 29+50\nprint \"Behind\" 31+00 to 29+00"
    expect run_command("-", input: "{route}\n{lines}")
      == CommandResult { exit_code: 1, stderr: "{expected}\n" }
  })
}

test "every mistake is shown, in order" with scenarios {
  with_tool(() => {
    shown = run_command("-", input: "{route}\nprint a\nprint 1\nprint b").stderr.lines()
    expect shown.filter(line => line.contains("error")) == [
      "<stdin>:4:7: error: no `let` above this line defines a",
      "<stdin>:6:7: error: no `let` above this line defines b",
    ]
  })
}

test "what could be read two ways is shown with its line, among the other mistakes" with scenarios {
  with_tool(() => {
    job = """
      {route}
      print 1 ft
      print 2 t/yd3
      print a
      print 16+00 to 20+00 except 19+00 to 22+00 width 0 ft to 12 ft
      """
    expected = """
      <stdin>:5:9: error: on a road in feet, write `ton` for 2,000 lb or `tonne` for 1,000 kg
          5 | print 2 t/yd3
            |         ^^^^^
      <stdin>:6:7: error: no `let` above this line defines a
          6 | print a
            |       ^
      <stdin>:7:7: error: a taper after a cut could be read two ways: taper first and cut afterward, or put the cut range in parentheses to taper what's left
          7 | print 16+00 to 20+00 except 19+00 to 22+00 width 0 ft to 12 ft
            |       ^^^^^^^^^^^^^^^^^^^^^^^^^^^^^^^^^^^^
      """
    expect run_command("-", input: job) == CommandResult { exit_code: 1, stderr: "{expected}\n" }
  })
}

test "what's close to a slip, but can only be read one way, prints its report" with scenarios {
  with_tool(() => {
    job = """
      road 10+00 to 50+00 in ft
      let lane = 10+00 to 20+00 width 12 ft
      material surface: 145 lb/ft3
      let ramp = 15+00 to 16+00 width 12 ft
      let bridge = 15+00 to 16+00
      let both = lane + ramp
      let a = 10+00 to 12+00
      let b = 14+00 to 18+00
      print "Wider" 10+00 to 20+00 width (12 ft + 6 in) as ft2
      print "Narrower" 10+00 to 20+00 width 12 ft - 6 in as ft2
      print "Feet" 12 ft-2 ft
      print "Deducted" lane - area(ramp) - 100 ft2 as ft2
      print "Credit" -ramp as ft2
      print "Cut the ramp" lane + (ramp except bridge) as ft2
      print "Cut both" (lane + ramp) except bridge as ft2
      print "Named" both except bridge as ft2
      print "Summed width" 10+00 to 20+00 width 12 ft + 2 ft except bridge as ft2
      print "Summed ranges" a + b width 12 ft except bridge as ft2
      print "Two lifts" lane depth 1 in + 1 in of surface
      """
    expected = """
      Wider               12,500.00  ft2
      Narrower            11,500.00  ft2
      Feet                    10.00  ft
      Deducted            10,700.00  ft2
      Credit              -1,200.00  ft2
      Cut the ramp        12,000.00  ft2
      Cut both            10,800.00  ft2
      Named               10,800.00  ft2
      Summed width        12,600.00  ft2
      Summed ranges        6,000.00  ft2
      Two lifts: surface     145.00  ton  10+00 to 20+00
      """
    expect run_command("-", input: job) == CommandResult { stdout: "{expected}\n" }
  })
}

test "breaks may share one station, and a `#` that can't mean pounds is a comment or text"
    with scenarios {
  with_tool(() => {
    job = """
      road 10+00 to 50+00 in ft
      break mill: 30+00 back = 28+00 ahead
      break yard: 30+00 back = 29+00 ahead
      break farm: 31+00 back = 29+00 ahead#/sheet 4
      #/// Quantities
      let route = 10+00 to 50+00# the whole job
      let lanes = 2 # both ways
      let wide = 12 ft# each
      print "Route" route
      print "Mix at 110#/yd2" route * lanes * wide * 110 lb/yd2 # was 110#/yd2
      """
    expected = """
      Route            4,500.00  ft   10+00 to 50+00
      Mix at 110#/yd2    660.00  ton
      """
    expect run_command("-", input: job) == CommandResult { stdout: "{expected}\n" }
  })
}

test "a file that can't be read, or a wrong command line, exits with 2" with scenarios {
  with_tool(() => {
    write_file("binary", [0xff, 0xfe])
    expect run_command("binary")
      == CommandResult { exit_code: 2, stderr: "chainage: the file isn't UTF-8 text\n" }
    expect run_command("x")
      == CommandResult { exit_code: 2, stderr: "chainage: \"x\": no such file or folder\n" }
    expect run_command("").exit_code == 2
    expect run_command("--help").stdout.contains("usage: chainage")
  })
}

const example: [u8] = embed "../examples/route9.road"

test "the README's example" with scenarios {
  with_tool(() => {
    write_file("job", example)
    expected = """
      Mainline               3,750.00  ft   10+00 to 20+00, 21+50 to 50+00
      Flare                  2,400.00  ft2
      Flare before mill      1,350.00  ft2
      Paved area            10,266.67  yd2
      Volume                   570.37  yd3
      Asphalt                1,116.50  ton
      Order, with 5% waste      1,175  ton
      """
    expect run_command("job") == CommandResult { stdout: "{expected}\n" }
  })
}

test "the README's mistake" with scenarios {
  with_tool(() => {
    write_file("examples/route9.road", example.utf8_lossy().replace("= 27+00", "= 13+50"))
    expected = """
      examples/route9.road:9:16: error: station 13+50 doesn't exist: it falls in the gap of break creek
          9 | let flare    = 13+50 to 29+00 after mill width 0 ft to 12 ft
            |                ^^^^^
      examples/route9.road:3:1: note: break creek jumps forward from 12+00 to 15+00
          3 | break creek: 12+00 back = 15+00 ahead   # skips 300 ft of stations
            | ^^^^^^^^^^^^^^^^^^^^^^^^^^^^^^^^^^^^^
      """
    expect run_command("examples/route9.road")
      == CommandResult { exit_code: 1, stderr: "{expected}\n" }
  })
}

const layered_example: [u8] = embed "../examples/overlay.road"

test "the README's job with two materials and a schedule" with scenarios {
  with_tool(() => {
    write_file("job", layered_example)
    expected = """
      Job: surface    1,087.50  ton  10+00 to 20+00, 21+50 to 50+00
      Job: binder     1,708.67  ton  10+00 to 20+00, 21+50 to 50+00
      Wedge: binder     800.00  ft3  10+00 to 19+00
      Daily: surface    391.50  ton  10+00 to 20+00, 21+50 to 28+00 before mill
      Daily: surface    435.00  ton  28+00 before mill to 41+00
      Daily: surface    261.00  ton  41+00 to 50+00
      Daily: binder     652.67  ton  10+00 to 20+00, 21+50 to 28+00 before mill
      Daily: binder     660.00  ton  28+00 before mill to 41+00
      Daily: binder     396.00  ton  41+00 to 50+00
      Surface order      1,145  ton
      """
    expect run_command("job") == CommandResult { stdout: "{expected}\n" }
  })
}

test "one mistake of any kind, anywhere in a good file, leaves nothing to order from"
    with scenarios {
  with_tool(() => {
    good = source.split_lines(example.utf8_lossy())
    for mistake in [
      "print 1 +",
      "let unused = 13+50",
      "let unused = 29+00",
      "let unused = 1 ft + 1 ton",
      "print 0 * (13+50 - 10+00)",
      "print 1 yd3 as ton",
      "print unknown",
      "material unused: 0 lb/ft3",
      "let unused = 10+00 to 11+00 width 1 ft depth 2 in",
      "print 10+00 to 11+00 every 0.001 ft",
      "break pond: 40+00 back = 40+00 ahead",
      "let unused = 12 ft-6 in",
      "let unused = 100 yd2 - (10+00 to 11+00 width 1 ft)",
      "let unused = (10+00 to 11+00) + (40+00 to 41+00) except 10+00 to 11+00",
      "let unused = 110#/yd2",
    ] {
      for at in [0, 8, good.size] {
        run = run_command("-", input: (good[..at] + [copy mistake] + good[at..]).join("\n"))
        expect run.exit_code == 1 and run.stdout == ""
        expect run.stderr.starts_with("<stdin>:{at + 1}:")
      }
    }
  })
}

test "a file prints the same report, whichever of its spaces are tabs" (tabs: [Bool; 7])
    with scenarios {
  with_tool(() => {
    spaced = "{example.utf8_lossy()}print paved * 2 in as m3\n"
    var tabbed = ""
    for at, word in spaced.split(' ').list() {
      if at > 0 {
        tabbed.add(if tabs[at % tabs.size] { "\t" } else { " " })
      }

      tabbed.add(word)
    }

    expected = run_command("-", input: spaced)
    expect expected.exit_code == 0
    expect run_command("-", input: tabbed) == expected
  })
}
