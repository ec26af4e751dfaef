// These tests run the real main on a simulated machine.
import server/scenarios { CommandResult, run_command }

fn with_game(scene: fn()) { scenarios.run(main, autostart: false, scene) }

test "a night is played until quit" with scenarios {
  with_game(() => {
    played = run_command("2", input: "bag 2 a l b o d\r\n\nbag 1 a m c\nrun\nquit\nnext\n")
    expect played.exit_code == 0 and played.stderr == ""
    expect played.stdout.contains("NIGHT 2") and not played.stdout.contains("NIGHT 3")
    expect played.stdout.contains("Every letter is on time!")
  })
}

test "the game ends with its input" with scenarios {
  with_game(() => {
    played = run_command("", input: "plan")
    expect played.exit_code == 0 and played.stdout.ends_with("Not in any bag: 1 2 3\n\n")
  })
}

test "there's no night 0" with scenarios {
  with_game(() => {
    played = run_command("0")
    expect played.exit_code == 2 and played.stdout == "" and played.stderr.contains("NIGHT")
  })
}

test "a new player gets the first night and the help page, and quits" with scenarios {
  with_game(() => {
    played = run_command("", input: "help\n\nSing\nquit now\nquit\nplan\n")
    expect played == CommandResult { exit_code: 0, stdout: "{first_sitting}\n\n" }
  })
}

test "the night in README.md is played as it's shown there" with scenarios {
  first = "    THE TRAIN DOESN'T STOP"
  (_, some(rest)) = readme.utf8_lossy().cut_text(first) else panic("README.md shows a night")
  var typed = "", printed = ""
  for line in (first + rest).lines() {
    if line.size > 0 and not line.starts_with("    ") { break }
    match line.strip_prefix("    > ") {
      some(order) => typed.add("{order}\n")
      none => printed.add("{line.trim_prefix("    ")}\n")
    }
  }

  expect printed.contains("Every letter is on time!")
  with_game(() => { expect run_command("4", input: typed).stdout == printed })
}

const readme: [u8] = embed "../README.md"

const first_sitting = """
  THE TRAIN DOESN'T STOP
  Type "help" for the rules and the commands.

  NIGHT 1: The first bag
  The night trains never stop. They snatch a bag from a hook at one station, and
  drop it in a net at another. Try this, add a bag for letter 3, and type "run":
    bag 1 2 from Ashby by Lark to Crewe

    Ashby ------ Brook ------ Crewe

  Trains
    Lark    22:00 Ashby   22:20 Brook   22:40 Crewe
    Owl     22:50 Crewe   23:10 Brook   23:30 Ashby

  Letters
    1  Ashby to Crewe by 23:00
    2  Ashby to Crewe by 22:45
    3  Brook to Ashby by 23:30

  Get every letter to its address by its deadline.
  - A bag is filled where its letters were posted, or at a sorting office (*).
  - It goes on the station's one hook 10 minutes before its train passes.
  - A train carries any number of bags, but snatches one and drops one at a time.
  - A bag can change trains anywhere: add "by TRAIN to STATION" to its order.
  - A sorting office opens any bag that ends there. Other stations accept a bag
    only if all of its letters are for them.

    bag 1 2 from Ashby by Lark to Crewe  make up a bag, or just: bag 1 2 a l c
    put 2 3 in A                         add letters to a bag
    take 2 from A                        take letters out of a bag
    scrap A                              scrap a bag, or several: scrap A D
    clear                                scrap every bag
    plan                                 list your bags
    run                                  run the night, as often as you like
    at 23:15                             see where each letter would be by then
    board Crewe                          list the trains that pass a station
    show                                 show the map, trains and letters
    check                                ask whether your plan can still win
    hint                                 ask the postmaster
    delay Owl 15                         make a train run 0 to 60 minutes late
    delay none                           put every train back on time
    next                                 go on to the next night
    night 3                              go to any night
    help                                 show this page
    quit                                 leave

  I don't know "sing". Type "help" for the commands.

  Try it like this: quit
  """
