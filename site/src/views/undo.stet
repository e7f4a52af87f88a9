// The button that Draw and Load share.
import icons { Icon }
import ../game

pub view UndoButton() {
  <button disabled={not game.can_undo} on.click={game.undo()}>
    <Icon name={icons.undo_2}/>"Undo"
  </button>
}
