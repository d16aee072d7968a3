// What the screen shows, and what each key does.
import extra/term_ui as ui
import ./catalog { Item }

pub fn show() {
  ui.panel("His catalog", height: :fill, () => {
    for item in Item.all { ui.label("{item.name.pad_end(8)}{item.usual}") }
  })

  if ui.is_pressed(:char('q'), help: "quit") { ui.quit() }
  ui.key_help()
}
