// What's beside the stage: the main figures, which always show, and one of the forms.
import widgets/tabs
import ../state/sheets { Sheet }
import ./lane_form { LaneForm }
import ./obstacle_form { ObstacleForm }
import ./panel_form { PanelForm }
import ./summary { Summary }
import ./wall_form { WallForm }

pub view Desk() {
  <aside class="desk">
    <Summary/>
    <tabs.Tabs
      id="sheets"
      aria-label="What to edit"
      items={Sheet.all}
      selected={sheets.current}
      on.select={sheets.open(value)}
    >
      view label(sheet) { "{sheet.label}" }
    </tabs.Tabs>
    <tabs.Panel id="sheets">
      match sheets.current {
        :panel => <PanelForm/>
        :obstacles => <ObstacleForm/>
        :lanes => <LaneForm/>
        :wall => <WallForm/>
      }
    </tabs.Panel>
  </aside>
}
