// A student's visit to one town. This module knows nothing about the screen.
import random
import ./grid { Corner, Pose, Side }
import ./phrasebook { Phrasebook }
import ./town { Town }

pub type Game { pub readonly town: Town, pub readonly pose: Pose }

pub fn Game.new(book: Phrasebook, seed: Int) -> Game {
  var rng = random.new(seed)
  town = Town.generate(book.landmarks(), edit rng)
  Game { town, pose: Pose { corner: Corner { x: 3, y: 5 }, heading: :north } }
}

pub fn Game.turn(edit self, side: Side) { @pose = @pose.turned(side) }

// Walks to the next corner, if there's a street ahead.
pub fn Game.walk(edit self) { @pose = @town.ahead(@pose, 1) else return }
