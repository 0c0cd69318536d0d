// What the player is asked before something that can't be undone.
import widgets/dialog

pub fn confirm_starting_over() -> Bool {
  detail = "Your laurels stay in the guest book."
  await dialog.confirm("Start this visit again?", detail: detail, accept: "Start again")
}
