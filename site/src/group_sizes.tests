import ./command { Command }
import ./helpers { settled }

test "readers stop helping once the flooded partition has its own" {
  outcomes = outcomes_by_group_size(Command.flood(:acme, true).tried_on(settled(3)))
  expect outcomes[2] == Outcome { readers: 3, backlog: 88 * 120, lost: 0 }
  expect outcomes[3..].all(outcome => outcome.backlog == 60 * 120)
}
