// The keys that work during a visit.
import widgets/shortcuts { Command }
import ../rules/encounters { Encounter }
import ../rules/visit { Visit }

pub type Order = walk | hurry | undo | put_everything_back | pick(Encounter) | settle | help

pub fn commands_for(visit: Visit) -> List<Command<Order>> {
  var commands: List<Command<Order>> = [
    Command { id: :walk, label: "Let them walk", keys: "w" },
    Command { id: :hurry, label: "Walk on until something happens", keys: "f" },
    Command { id: :undo, label: "Undo", keys: "z" },
  ]

  if visit.season == :lean {
    commands.push(Command { id: :put_everything_back, label: "Put everything back", keys: "b" })
  }

  for i, player in visit.company {
    commands.push(Command { id: :pick(player), label: "Pick up {player.phrase}", keys: "{i + 1}" })
  }

  commands.push(Command { id: :settle, label: "Put down, or stop", keys: "escape" })
  commands.push(Command { id: :help, label: "How to entertain", keys: "?" })
  commands
}
