// Which passage comes next. Her choice is walked in order, and what isn't learned comes around.
import ./progress { Change, Outcome, Progress }

// `queue` has the passages still to walk, with the next one first. `changes` has what she has just
// done to `progress`, in order, until it's taken to be saved.
pub type Practice {
  pub readonly queue: List<Size>,
  pub readonly progress: List<Progress>,
  pub readonly changes: List<Change> = [],
}
  claim every passage in @queue { passage < @progress.size }
  // No passage is queued twice.
  claim every passage in @queue { @queue.count(each => each == passage) == 1 }

pub fn Practice.new(passage_count: Size) -> Practice {
  claim result.queue.is_empty()
  claim result.progress == List.filled(passage_count, Progress { standing: :unwalked, walks: 0 })

  Practice { queue: [], progress: List.filled(passage_count, Progress {}) }
}

pub fn Practice.take_changes(edit self) -> List<Change> {
  claim result == old @changes and self == Practice { ..old self, changes: [] }

  replace(edit @changes, [])
}

pub fn Practice.catch_up(edit self, take saved: List<Progress>) {
  require saved.size == @progress.size
  claim self == Practice { ..old self, progress: saved }

  @progress = saved
}

// Queues just the passages that are ticked, in order.
pub fn Practice.start(edit self, ticks: [Bool]) {
  require ticks.size == @progress.size
  claim is_just_ticked(@queue, ticks) and self == Practice { ..old self, queue: @queue }

  var queue = List<Size>()
  for passage, is_ticked in ticks {
    if is_ticked { queue.push(passage) }
  }

  @queue = queue
}

pub spec fn is_just_ticked(queue: [Size], ticks: [Bool]) -> Bool {
  (every passage, is_ticked in ticks { queue.has(passage) == is_ticked })
    and every i in 1..queue.size { queue[i - 1] < queue[i] }
}

// Counts the walk that's under way, whether or not she goes on to finish it.
pub fn Practice.count_first_note(edit self) {
  require @queue.size > 0
  claim @queue == old @queue and @follows(old self, @queue[0], :noted)

  @record(@queue[0], :noted)
}

// Ends the walk of the first passage in the queue. One that had a note has been counted already.
pub fn Practice.finish_walk(edit self, outcome: Outcome) {
  require @queue.size > 0
  spec walked = old @queue[0]
  claim @queue == old @queue[1..] + if outcome is :noted | :clean_with_help { [walked] } else { [] }
  claim if outcome is :noted {
    @progress == old @progress and @changes == old @changes
  } else {
    @follows(old self, walked, outcome)
  }

  passage = @queue.remove(0)
  if outcome is :noted | :clean_with_help { @queue.push(passage) }
  if outcome is not :noted { @record(passage, outcome) }
}

// Takes a passage out of practice.
pub fn Practice.set_aside(edit self, passage: Size) {
  require passage < @progress.size
  claim @queue == (old @queue).filter(each => each != passage)
  claim @follows(old self, passage, :set_aside)

  @queue.retain(each => each != passage)
  @record(passage, :set_aside)
}

inline fn Practice.record(edit self, passage: Size, outcome: Outcome) {
  @progress[passage] = @progress[passage].after(outcome)
  @changes.push(Change { passage, outcome })
}

// This passage has had this outcome since `before`, and no other passage has had any.
pub spec fn Practice.follows(self, before: Practice, passage: Size, outcome: Outcome) -> Bool {
  so_far = before.progress.get(passage) else return false
  @progress == before.progress.with_item_at(passage, so_far.after(outcome))
    and @changes == before.changes + [Change { passage, outcome }]
}
