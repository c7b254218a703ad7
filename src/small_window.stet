// What happens while the window is too small to practise in.
import extra/term_ui as ui
import ./app { App }
import ./styles { bold, faint }

// The smallest window that she can practise in.
pub const min_columns = 50
pub const min_rows = 20

pub fn is_too_small(columns: Size, rows: Size) -> Bool { columns < min_columns or rows < min_rows }

// This takes every key but those that quit, redraw or suspend any program.
pub fn ask_for_room() {
  ui.text("Make the window at least {min_columns} by {min_rows}", style: bold)
  ui.text("q quits", style: faint)
  ui.intercept_keys(event => {
    if event is :key(:char('q'), :plain) { ui.quit() }
    event is not :key(:char('c' | 'l' | 'z'), :ctrl)
  })
}

// A widget forgets how far it was scrolled unless it's drawn, so this draws a copy of the screen in
// no rows. A list scrolls to its selection, so the copy selects what's at the top already.
pub fn keep_scrolled(take unseen: App, show_screen: fn(edit App, Size)) {
  unseen.selected_role = ui.visible_items("cast").0
  unseen.selected_passage = ui.visible_items("choices").0
  unseen.selected_note = ui.visible_items("notes").0
  ui.column(
    width: :fixed(min_columns),
    height: :fixed(0),
    () => show_screen(edit unseen, min_columns),
  )
}
