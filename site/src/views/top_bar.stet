import icons { Icon }
import ../state/workspace

pub view TopBar() {
  <header class="top-bar">
    <span class="name"><Icon name={icons.square_kanban}/>"Hiring Stages"</span>
    <span class="motto wide-only">"Find out what nobody asked, before the offer."</span>
    <div class="tools">
      <button
        class="ghost icon"
        aria-label="Undo the last change"
        data-tip="Undo"
        disabled={not workspace.can_undo}
        on.click={workspace.undo()}
      >
        <Icon name={icons.undo_2}/>
      </button>
      <button
        class="ghost icon"
        aria-label="Redo"
        data-tip="Redo"
        disabled={not workspace.can_redo}
        on.click={workspace.redo()}
      >
        <Icon name={icons.redo_2}/>
      </button>
    </div>
  </header>
}
