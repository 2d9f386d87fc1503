// These tests run the real main on a simulated machine.
import server/scenarios { becomes_true, run_command, start_command }
import ./playing { plain_day }

fn with_game(scene: fn()) { scenarios.run(main, autostart: false, scene) }

test "it answers each line as it comes, in color on a terminal" with scenarios {
  with_game(() => {
    game = start_command("--seed 1", has_terminal: true)
    game.type_text("open\r")
    expect becomes_true(1s, () => game.stdout().contains("\u{1b}[1;31mHOOOOOOORN!"))
    game.type_text("quit\r")
    expect game.wait_for_exit(1s) == 0
  })
}

test "color can be turned off on a terminal" with scenarios {
  with_game(() => {
    game = start_command("--color off", has_terminal: true)
    game.type_text("quit\r")
    expect game.wait_for_exit(1s) == 0
    expect game.stdout().contains("Mind the gap.") and not game.stdout().has('\u{1b}')
  })
}

test "color is off in a pipe, unless it's asked for" with scenarios {
  with_game(() => {
    expect not run_command("").stdout.has('\u{1b}')
    expect run_command("--color always").stdout.has('\u{1b}')
  })
}

test "a seed gives the same year again" with scenarios {
  with_game(() => {
    input = "pile 1 squid 30; open; wait\nrestock; open; wait\n"
    first = run_command("--seed 5", input: input)
    expect first.exit_code == 0 and first == run_command("--seed 5", input: input)
    expect first.stdout != run_command("--seed 6", input: input).stdout.replace("seed 6", "seed 5")
  })
}

test "the first day in README.md prints what it shows" with scenarios {
  with_game(() => {
    input = "pile 1 mango 26; pile 4 durian 6; open\nfold 1\nwait\n"
    printed = run_command("--seed 3", input: input).stdout
    expect printed.contains("4 at ฿84") and printed.contains("""
      The coast local comes through ────────────────────────────────────────────────
        ◆     Your market
        ┃       It takes 5 durians.
        ┃       Squashed on the spot: 1 durian.
        ●     Little Napping  d
        ┃       #1 1 durian knocked down the NO DURIANS sign, and then the
        ┃         sleeping stationmaster.
        ○     Tamarind Junction
        ┣━━┓
        ┃  ○  Temple Steps
        ┃  ○  Upper Drizzle
        ┃  ○  Royal Spa
        ┃
        ●     Saltpan  d
        ┃       #2 1 durian took the seat that a bridegroom was about to sit on.
        ●     Port Pardon  dd
        ┃       #3 2 durians lodged somewhere in the sailors' reading room. The
        ┃         search continues.
        ○     Grand Terminus
      """)
  })
}

test "nothing is read after quit" with scenarios {
  with_game(() => {
    expect run_command("--seed 3", input: "quit; open\nopen\n").stdout.ends_with(
      "You leave with ฿1,000. Mind the gap.\nTo play this year again, start with --seed 3\n"
    )
  })
}

test "quitting a random year names a seed that plays it again" with scenarios {
  with_game(() => {
    first = run_command("", input: "quit\n")
    options = first.stdout.split_text("start with ").last() else panic("quitting names the seed")
    expect run_command(options.trim(), input: "quit\n") == first
  })
}

test "with no input at all, the seed is given on the opening screen and at the end" with scenarios {
  with_game(() => {
    run = run_command("--seed 3")
    (opening, some(rest)) = run.stdout.cut_text("[Day 1, ฿1,000]") else panic("there's a prompt")
    expect opening.contains("\nTo play this year again, start with --seed 3\n")
    expect rest.ends_with(" help\nTo play this year again, start with --seed 3\n")
    expect run.exit_code == 0
  })
}

test "however a game stops, it gives the seed that replays it, first and last" with scenarios {
  set_time_limit(120s)
  plain_year = "{plain_day.join("\n")}\n".repeat(24)
  options = each("", "--seed 3")
  played = each("", "open\n", "open; wait;", "open; wait\n".repeat(7), plain_year)
  input = played + each("", "quit\n")
  with_game(() => {
    run = run_command(options, input: input)
    [opening, year, last] = run.stdout.split_text("To play this year again, start with ").list()
      else panic("the seed is given twice")
    expect not opening.contains("[Day 1") and year.lines()[0] == last.lines()[0]
    expect run.exit_code == 0 and run_command(last.lines()[0], input: input) == run

    // Nothing follows the seed, unless it was the year's end that gave it.
    expect (last.lines().size > 1) == last.contains("[Closed]")
  })
}

test "a bad option exits with 2, and bad bytes are just a bad command" with scenarios {
  with_game(() => {
    expect run_command("--seed soon").exit_code == 2
    expect run_command("", input: [255, 27, 10]).stdout.contains("how to \"\u{fffd}\u{fffd}\"")
  })
}
