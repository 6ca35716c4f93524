// The street that's being planned, which is saved in the browser.
import storage
import ../rules/example
import ../rules/lane { Pass }

live store = storage.slot("street", example.example_street())

pub live street = @store.value
pub live wall = @street.wall
pub live scene = @street.scene()

pub fn lane_of(pass: Pass) -> lane.Lane { @street.lanes[pass.lane] }
