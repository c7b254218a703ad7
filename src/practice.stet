// Which passage comes next. The scene is walked in order, and then what isn't learned comes around.
import ./progress { Outcome, Progress }

// `queue` has the passages still to walk, with the next one first.
pub type Practice { pub readonly queue: List<Size>, pub readonly progress: List<Progress> }
  claim every passage in @queue { passage < @progress.size }
  // No passage drops out of practice until it's learned or set aside, and none is queued twice.
  claim every passage, so_far in @progress {
    @queue.count(each => each == passage) == if so_far.standing.is_due { 1 } else { 0 }
  }

pub fn Practice.new(passage_count: Size) -> Practice {
  claim result.queue.size == passage_count and every i, passage in result.queue { passage == i }
  claim result.progress == List.filled(passage_count, Progress { standing: :unwalked, walks: 0 })

  var practice = Practice { queue: [], progress: [] }
  for passage in 0..passage_count {
    practice.queue.push(passage)
    practice.progress.push(Progress {})
  }

  practice
}

// Records a walk through the whole of the first passage in the queue.
pub fn Practice.finish_walk(edit self, outcome: Outcome) {
  require @queue.size > 0
  spec walked = old @queue[0]
  claim @queue == old @queue[1..] + if outcome is :noted | :clean_with_help { [walked] } else { [] }
  claim @progress == (old @progress).with_item_at(walked, (old @progress[walked]).after(outcome))

  passage = @queue.remove(0)
  if outcome is :noted | :clean_with_help { @queue.push(passage) }
  @progress[passage] = @progress[passage].after(outcome)
}

// Takes a passage out of practice.
pub fn Practice.set_aside(edit self, passage: Size) {
  require passage < @progress.size
  claim @queue == (old @queue).filter(each => each != passage)
  claim @progress
    == (old @progress).with_item_at(passage, (old @progress[passage]).after(:set_aside))

  @queue.retain(each => each != passage)
  @progress[passage] = @progress[passage].after(:set_aside)
}
