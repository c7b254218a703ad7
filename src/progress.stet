// How a passage stands, and what a walk does to that.

// A passage that `is_due` is ticked whenever the list opens.
pub table Standing | is_due: Bool | starts_off_book: Bool {
  unwalked         | true         | false
  troublesome      | true         | false
  ready            | true         | true
  learned          | false        | true
  changed          | true         | false
  set_aside        | false        | false
}

// How one passage has gone so far.
pub data Progress { standing: Standing = :unwalked, walks: Size = 0 }

// What came of her turn at a passage.
pub type Outcome = noted | clean_with_help | clean_off_book | set_aside

pub data Change { passage: Size, outcome: Outcome }

pub fn Progress.after(self, outcome: Outcome) -> Progress {
  // Only a clean walk off book earns "learned", and any other walk loses it.
  claim (result.standing is :learned)
    == (outcome is :clean_off_book or (outcome is :set_aside and @standing is :learned))
  claim (result.standing is :ready) == (outcome is :clean_with_help)
  claim (result.standing is :troublesome) == (outcome is :noted)
  claim (result.standing is :set_aside) == (outcome is :set_aside and @standing is not :learned)
  claim result.walks == @walks + if outcome is :set_aside { 0 } else { 1 }

  match outcome {
    :noted => Progress { standing: :troublesome, walks: @walks + 1 }
    :clean_with_help => Progress { standing: :ready, walks: @walks + 1 }
    :clean_off_book => Progress { standing: :learned, walks: @walks + 1 }
    :set_aside if @standing is :learned => self
    :set_aside => Progress { standing: :set_aside, walks: @walks }
  }
}
