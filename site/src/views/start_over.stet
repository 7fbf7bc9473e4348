import widgets/dialog
import ../state

pub view StartOver() {
  <button class="start-over" on.click={await ask_to_start_over()}>"Start over"</button>
}

fn ask_to_start_over() {
  is_sure = await dialog.confirm(
    "Start over from day 1?",
    detail: "Your scores will be erased. Твої результати буде стерто.",
    accept: "Erase",
    is_destructive: true,
  )
  if is_sure { state.start_over() }
}
