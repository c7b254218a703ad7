// How much the actor is shown of where to go, and whether a walk is off book.
import ./progress { Standing }

pub type Level = route | mark | off_book

table next(level: Level) -> Level {
  :route    => :mark
  :mark     => :off_book
  :off_book => :route
}

// All but `usual` are about the latest walk.
pub type Help {
  pub readonly usual: Level = :route,
  pub readonly shown: Level = :route,
  pub readonly was_shown: Bool = true,
  pub readonly standing_before: Standing = :unwalked,
}
  // She's never shown anything in a walk that still counts as off book.
  claim @was_shown or @shown is :off_book

pub fn Help.new() -> Help { Help {} }

pub fn Help.change_usual(edit self) { @usual = next(@usual) }

pub fn Help.start_walk(edit self, standing: Standing) {
  claim @standing_before == standing and @usual == old @usual
  claim @shown == if standing is :ready | :learned { :off_book } else { @usual }
  claim @was_shown == (@shown is not :off_book)

  @standing_before = standing
  @shown = if standing.starts_off_book { :off_book } else { @usual }
  @was_shown = @shown is not :off_book
}

// Help is on either before a change or after it, so the walk can no longer be off book.
pub fn Help.change_in_walk(edit self) {
  claim @was_shown
  claim @usual == if @standing_before is :ready | :learned { old @usual } else { @shown }

  @shown = next(@shown)
  @was_shown = true
  if not @standing_before.starts_off_book { @usual = @shown }
}
