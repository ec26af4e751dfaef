fn identified(line: Str) -> Command { identify(orders.split_words(line)) }

test "each line of the help page is an example of its own command" {
  command = each(Command.all)
  expect identified(command.usage) == command
}

test "delay none is a command of its own only as a whole line" {
  expect identified(each("delay", "delay none 0", "delay non", "delay Owl none")) == :delay
  expect identified(each("none", "delay_none")) fails Refusal { .. }
}
