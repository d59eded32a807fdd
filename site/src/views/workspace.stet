// The strip and the panel, side by side, or one above the other in a narrow window.
import extra/panes { Pane, Panes }
import ../state/viewport
import ./archive_panel { ArchivePanel }
import ./conversation_panel { ConversationPanel }
import ./overview { Overview }
import ./strip { Strip }
import ./toolbar { Toolbar }

const side_by_side = [
  Pane { label: "Strip", least: 360 },
  Pane { label: "Panel", size: 380, least: 300 },
]

const stacked = [Pane { label: "Strip", least: 180 }, Pane { label: "Panel", size: 230, least: 60 }]

fn is_window_narrow() -> Bool { Window.size().0 < 760 }

pub view Workspace() {
  var is_stacked = is_window_narrow()

  task follow_window {
    loop {
      await Window.wait_for(["resize"])
      @is_stacked = is_window_narrow()
    }
  }

  <main>
    <Panes
      key={@is_stacked}
      panes={if @is_stacked { stacked } else { side_by_side }}
      is_stacked={@is_stacked}
    >
      view pane(index) {
        if index == 0 {
          <div class="stage"><Overview/><Toolbar/><Strip/></div>
        } else if viewport.selected is some(chosen) {
          <ConversationPanel chosen={chosen}/>
        } else {
          <ArchivePanel/>
        }
      }
    </Panes>
  </main>
}
