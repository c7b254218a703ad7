// How much the actor is shown of where to go, and whether a walk is off book.
import ./progress { Standing }

pub type Level = route | mark | off_book

table next(level: Level) -> Level {
  :route    => :mark
  :mark     => :off_book
  :off_book => :route
}

// All but `usual` are about the latest walk.
pub type Help {
  pub readonly usual: Level = :route,
  pub readonly shown: Level = :route,
  pub readonly was_shown: Bool = true,
  pub readonly is_for_one_walk: Bool = false,
}
  // She's never shown anything in a walk that still counts as off book.
  claim @was_shown or @shown is :off_book

pub fn Help.new() -> Help { Help {} }

pub fn Help.change_usual(edit self) { @usual = next(@usual) }

pub fn Help.start_walk(edit self, standing: Standing) {
  claim @is_for_one_walk == (standing is :ready | :learned) and @usual == old @usual
  claim @shown == if @is_for_one_walk { :off_book } else { @usual }
  claim @was_shown == (@shown is not :off_book)

  @is_for_one_walk = standing.starts_off_book
  @shown = if @is_for_one_walk { :off_book } else { @usual }
  @was_shown = @shown is not :off_book
}

// Help is on either before a change or after it, so the walk can no longer be off book.
pub fn Help.change_in_walk(edit self) {
  claim @was_shown and @usual == if @is_for_one_walk { old @usual } else { @shown }

  @shown = next(@shown)
  @was_shown = true
  if not @is_for_one_walk { @usual = @shown }
}
