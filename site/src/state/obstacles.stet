// Adding, changing and removing obstacles.
import ../rules/obstacle { Kind, Obstacle }
import ../rules/street { most_obstacles }
import ./bookmark { bookmark }
import ./plan
import ./scroll
import ./sheets

live choice = bookmark(plan.saved.obstacles)

pub live chosen = @choice.index.map(index => plan.street.obstacles[index])
pub live chosen_index = if sheets.current == :obstacles { @choice.index } else { none }

pub live can_add = plan.street.obstacles.size < most_obstacles

pub fn choose(index: Size) {
  @choice.set(index)
  sheets.open(:obstacles)
}

// A new obstacle appears in the middle of the stage.
pub fn add(kind: Kind) {
  put_down(Obstacle(kind, 0).moved(scroll.middle / 100 * 100, 0, plan.wall.length))
}

pub fn duplicate() { put_down(@chosen else return) }

// It steps aside from any that starts at the same place, so that it can be seen to have come.
fn put_down(obstacle: Obstacle) {
  if not @can_add { return }
  var placed = copy obstacle
  for _ in 0..plan.street.obstacles.size {
    if not plan.street.obstacles.any(other => other.left == placed.left) { break }
    placed = placed.moved(placed.length + 100, 0, plan.wall.length)
  }

  if not plan.change(it => it.obstacles.push(placed)) { return }
  choose(plan.street.obstacles.size - 1)
  show_chosen()
}

pub fn update(next: Obstacle) {
  index = @chosen_index else return
  plan.change(it => it.obstacles[index] = next)
  show_chosen()
}

pub fn remove() {
  index = @chosen_index else return
  @choice.set(none)
  plan.change(it => _ = it.obstacles.remove(index))
}

pub fn show_chosen() {
  body = @chosen?.body() else return
  scroll.bring_into_view(body.left, body.right)
}
