// What every screen says while there's progress that couldn't be saved.
import icons { Icon }
import ../saved

pub view SaveWarning() {
  if saved.has_unsaved_progress {
    <p class="unsaved" role="alert">
      <Icon name={icons.triangle_alert}/>
      <span>
        <b>"Your progress isn't saved. "</b>
        "This browser's storage is full or blocked. Keep this tab open, and each move will try again."
      </span>
    </p>
  }
}
