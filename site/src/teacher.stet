// Plays a lesson's script, a tick at a time.
import ./easel { Command }
import ./point { Point }
import ./script { Script, Step }
import ./tool { Grip }

// Whether the sheet on the easel is a lesson's, which the painter hasn't touched yet.
pub var has_the_sheet = false

pub var caption: Text? = none

// The tool that the teacher has on the paper, and where it is.
pub var tool: (Grip, Point)? = none

// The steps that are left, with the next one last.
var steps: List<Step> = []

pub live is_painting = not @steps.is_empty()

pub fn start(script: Script) {
  stop()
  @steps = script.steps.reversed()
  @has_the_sheet = true
}

pub fn stop() {
  @has_the_sheet = false
  @steps = []
  @caption = none
  @tool = none
}

// The commands that come before the next tick.
pub fn next_commands() -> List<Command> {
  var commands = List<Command>()
  while @steps.pop() is some(step) {
    match step {
      :say(words) => @caption = words
      :run(:tick) => return commands
      :run(command) => {
        follow(command)
        commands.push(command)
      }
    }
  }

  @caption = none
  commands
}

fn follow(command: Command) {
  match command {
    :press(grip, at) => @tool = (grip, at)
    :drag(to) => @tool = @tool.map(((grip, _)) => (grip, to))
    else => @tool = none
  }
}
