// Exact geometry on a plane of integer coordinates. x grows to the east, and y to the north.

// With this limit, the product of two differences fits in an Int, and its square in an i128.
pub const max_coordinate = 1_000_000_000

pub type Coordinate = Int where -max_coordinate <= it <= max_coordinate

pub data Point { x: Coordinate, y: Coordinate }
