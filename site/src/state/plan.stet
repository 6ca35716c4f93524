// The street that's being planned.
import ../rules/example

pub var street = example.example_street()
pub live wall = @street.wall
