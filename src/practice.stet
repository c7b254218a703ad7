// Which passage comes next. The scene is walked in order, and then what went wrong comes around.

pub table Standing | is_due: Bool {
  unwalked         | true
  troublesome      | true
  learned          | false
  set_aside        | false
}

// How one passage has gone so far.
pub data Progress { standing: Standing = :unwalked, walks: Size = 0 }

// `queue` has the passages still to walk, with the next one first.
pub type Practice { pub readonly queue: List<Size>, pub readonly progress: List<Progress> }
  claim every passage in @queue { passage < @progress.size }
  // No passage drops out of practice until it's learned or set aside, and none is queued twice.
  claim every passage, progress in @progress {
    @queue.count(each => each == passage) == if progress.standing.is_due { 1 } else { 0 }
  }

pub fn Practice.new(passage_count: Size) -> Practice {
  claim result.queue.size == passage_count and every i, passage in result.queue { passage == i }
  claim result.progress == List.filled(passage_count, Progress { standing: :unwalked, walks: 0 })

  var practice = Practice { queue: [], progress: [] }
  for passage in 0..passage_count {
    practice.queue.push(passage)
    practice.progress.push(Progress {})
  }

  practice
}

// Records a walk through the whole of the first passage in the queue.
pub fn Practice.finish_walk(edit self, has_notes: Bool) {
  require @queue.size > 0
  spec walked = old @queue[0]
  claim @queue == old @queue[1..] + if has_notes { [walked] } else { [] }
  claim @progress[walked].standing == if has_notes { :troublesome } else { :learned }
  claim @progress[walked].walks == old @progress[walked].walks + 1
  claim @progress == (old @progress).with_item_at(walked, @progress[walked])

  passage = @queue.remove(0)
  if has_notes { @queue.push(passage) }
  @progress[passage].standing = if has_notes { :troublesome } else { :learned }
  @progress[passage].walks += 1
}

// Takes a passage out of practice, unless she has learned it already.
pub fn Practice.set_aside(edit self, passage: Size) {
  require passage < @progress.size
  claim @queue == (old @queue).filter(each => each != passage)
  claim @progress[passage].standing
    == if (old @queue).has(passage) { :set_aside } else { old @progress[passage].standing }
  claim @progress == (old @progress).with_item_at(passage, @progress[passage])

  @queue.retain(each => each != passage)
  if @progress[passage].standing.is_due { @progress[passage].standing = :set_aside }
}
