// Numbered puzzles for the tests that try every shape of staircase.
import ./levels
import ./puzzle { Puzzle }
import ./shapes
import ./trail

// The puzzles up to this number have every shape of the trail and the wildwood between them.
pub const shape_count: Int = trail.clearings.size + shapes.drawings.size

pub fn any_puzzle(choice: u8) -> Puzzle { levels.level(1 + Int(choice) % shape_count).puzzle }
