// A small kitchen for tests, in which every answer can be worked out by hand.
import ./ant { Ant, Grip }
import ./cracker { Block, Disc }
import ./geometry { Pose }
import ./kitchen { Kitchen, Thing }

pub const ahead = Ant { letter: 'e', grip: Grip { x: 58, y: 0 }, facing: :ahead }
pub const back = Ant { letter: 'b', grip: Grip { x: -58, y: 0 }, facing: :back }
pub const sideways = Ant { letter: 's', grip: Grip { x: 0, y: 34 }, facing: :right }
pub const clockwise = Ant { letter: 'r', grip: Grip { x: 58, y: -34 }, facing: :ahead }
pub const counterclockwise = Ant { letter: 'l', grip: Grip { x: 58, y: 34 }, facing: :ahead }

// The cracker's front is 142 pixels from a wall that's one pixel thick. Three tugs by E get it
// home.
pub fn hallway() -> Kitchen {
  Kitchen {
    things: [
      Thing { look: :board, wall: :block(Block { left: 300, top: -900, right: 301, bottom: 900 }) },
    ],
    start: Pose.at(100, 100),
    nest: Disc { x: 215, y: 100, radius: 15 },
    crew: [ahead, back, sideways, clockwise, counterclockwise],
  }
}
