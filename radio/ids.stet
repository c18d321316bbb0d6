// The numbers by which the center and the vehicles name things. They travel as 32 bits.

// Tiles and vehicles are each numbered from 0.
pub type Tile = Int where 0 <= it < 1 << 32
pub type Vehicle = Int where 0 <= it < 1 << 32

// How many tiles a map has, or how many vehicles a fleet has.
pub type Count = Int where 0 <= it < 1 << 32

// Which version of the map a planner, a receiver or a message is for.
pub type Edition = Int where 0 <= it < 1 << 32
