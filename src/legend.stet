// The panel beside the stage that says what each figure and sign stands for.
import extra/term_ui as ui
import extra/tui { Run }
import ./floor_plan { Look, Picture }
import ./scene { Scene }
import ./styles { faint }

pub const width = 26

// `speaker` is given even off book, when the picture doesn't watch anyone.
pub fn show(scene: Scene, picture: Picture, speaker: Size?) {
  ui.panel("", width: :fixed(width), padding: (1, 0), () => {
    ui.with_size((_, rows) => show_cast(scene, picture, speaker, rows))
    if picture.mark is not none { show_entry(floor_plan.your_mark, "your mark") }
    if not picture.trail.is_empty() { show_entry(floor_plan.your_way, "a way there") }
    if picture.watched is some(watched) and watched != picture.you {
      show_entry(floor_plan.keep_clear, "hides the speaker")
    }

    if not scene.seats.is_empty() { show_entry(floor_plan.listed_seat, "a listed seat") }
  })
}

// The groups of the cast, from the one that she most needs to know.
type Group = her | speaker | drawn_as_number | rest

fn group_of(scene: Scene, picture: Picture, speaker: Size?, role: Size) -> Group {
  if role == picture.you { return :her }
  if speaker == role { return :speaker }
  if floor_plan.is_numbered(scene, role) { :drawn_as_number } else { :rest }
}

// If the cast doesn't fit, it's listed by groups, and whoever is left out is counted.
fn show_cast(scene: Scene, picture: Picture, speaker: Size?, rows: Size) {
  var roles = List.filled_by(scene.cast.size, role => role)
  if roles.size > rows {
    groups = roles.map(role => group_of(scene, picture, speaker, role))
    roles.sort_by(role => Int(groups[role]))
    roles.truncate(max(rows - 1, 0))
  }

  for role in roles {
    look = floor_plan.figure(scene, role, is_you: role == picture.you)
    show_entry(look, scene.cast[role].name + if picture.watched == role { " speaks" } else { "" })
  }

  if roles.size < scene.cast.size {
    ui.label("and {scene.cast.size - roles.size} more", style: faint)
  }
}

fn show_entry(look: Look, meaning: Str) {
  ui.styled_text(
    [Run { text: look.text, style: look.style }, Run { text: " {meaning}" }],
    wraps: false,
  )
}
