// The commands that the player may type, and the help page that lists them.
import ./orders { Refusal }

pub table Command | usage: Str                            | purpose: Str {
  bag             | "bag 1 2 from Ashby by Lark to Crewe" | "make up a bag, or just: bag 1 2 a l c"
  put             | "put 2 3 in A"                        | "add letters to a bag"
  take            | "take 2 from A"                       | "take letters out of a bag"
  scrap           | "scrap A"                             | "scrap a bag, or several: scrap A D"
  clear           | "clear"                               | "scrap every bag"
  plan            | "plan"                                | "list your bags"
  run             | "run"                                 | "run the night, as often as you like"
  at              | "at 23:15"                            | "see where each letter would be by then"
  board           | "board Crewe"                         | "list the trains that pass a station"
  show            | "show"                                | "show the map, trains and letters"
  check           | "check"                               | "ask whether your plan can still win"
  hint            | "hint"                                | "ask the postmaster"
  delay           | "delay Owl 15"                        | "make a train run 0 to 60 minutes late"
  delay_none      | "delay none"                          | "put every train back on time"
  next            | "next"                                | "go on to the next night"
  night           | "night 3"                             | "go to any night"
  help            | "help"                                | "show this page"
  quit            | "quit"                                | "leave"
}

// `delay none` has to be the whole line. Any other line is the first command in the table that
// begins with the same word, so `delay none 0` is a delay.
pub fn identify(words: [Text]) -> Command {
  require words.size > 0
  claim if words.size == 2 and words[0] == "delay" and words[1] == "none" {
    succeeds and result == :delay_none
  }

  if words is ["delay", "none"] { return :delay_none }
  Command.all.first_where(command => command.first_word() == words[0]) else fail Refusal {
    message: "I don't know {orders.quote(words[0])}. Type \"help\" for the commands.",
  }
}

pub fn Command.first_word(self) -> Str { @usage.cut(' ').0 }

// The refusal of a line that doesn't have this command's form.
pub fn Command.reminder(self) -> Refusal { Refusal { message: "Try it like this: {@usage}" } }

const rules = """
  Get every letter to its address by its deadline.
  - A bag is filled where its letters were posted, or at a sorting office (*).
  - It goes on the station's one hook 10 minutes before its train passes.
  - A train carries any number of bags, but snatches one and drops one at a time.
  - A bag can change trains anywhere: add "by TRAIN to STATION" to its order.
  - A sorting office opens any bag that ends there. Other stations accept a bag
    only if all of its letters are for them.
  """

pub fn help() -> Text {
  lines = Command.all.map(command => "  {command.usage.pad_end(37)}{command.purpose}")
  "{rules}\n\n{lines.join("\n")}"
}
