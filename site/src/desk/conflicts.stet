// How the page's messages name what's in the way of a panel or a door.
import ../rules/wall { Conflict }
import ../units { meters }

pub fn describe(conflict: Conflict) -> Text {
  match conflict {
    :off_the_wall => "the end of the wall"
    :on_door(door) => "the door at {meters(door.left)}"
    :on_panel(panel) => "“{panel.design.title()}”"
  }
}
