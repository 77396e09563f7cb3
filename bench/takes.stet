// Plays a set of 20 minutes in 400 MB, in which each take asks for its room before it records, and
// prints how long the takes waited. It panics if the heap breaks a promise. Times go to standard
// error.
//
//     takes [SEED]

import liveheap { Block, LiveHeap }
import random

const capacity = 400_000_000
const callbacks_a_second = 375
const set_length = 20 * 60 * callbacks_a_second
const buffer_size = 1024
const budget = 64 * 1024
const track_count = 16
const clip_count = 2000

// A track that's waiting has the callback in which it was armed.
type State = idle | waiting(Int) | recording

data Track { block: Block, room: Int = 0, state: State = :idle }

// Each of a clip's bytes is its mark.
data Clip { block: Block, mark: u8 }

type LiveSet {
  heap: LiveHeap,
  rng: random.Rng,
  tracks: List<Track> = [],
  clips: List<Clip> = [],
  callback: Int = 0,
  waits: List<Int> = [],
  tick_times: List<Int> = [],
  refused_requests: Int = 0,
  refused_clips: Int = 0,
  copied: Int = 0,
}

// Each buffer that's recorded differs from those near it, so one that's misplaced would show.
fn take_buffer(track: Int, offset: Int) -> [u8; buffer_size] {
  [u8.wrap(track + offset / buffer_size * 17); buffer_size]
}

fn LiveSet.new_clip(edit self) -> Clip {
  block = @heap.allocate(@rng.between(1024, 32 * 1024)) catch :no_room {
    @refused_clips += 1
    @heap.allocate(0)
  }

  mark = u8(@rng.below(256))
  edit bytes = @heap.view(block) else panic("a new block is contiguous")
  bytes.fill(mark)
  Clip { block, mark }
}

fn LiveSet.replace_clip(edit self) {
  at = @rng.below(clip_count)
  clip = @clips[at]
  var buffer = [u8(0); 32 * 1024]
  edit heard = buffer[..@heap.size_of(clip.block)]
  @heap.read(clip.block, 0, edit heard)
  if heard.count(byte => byte != clip.mark) > 0 { panic("a clip keeps its bytes") }
  @heap.free(clip.block)
  @clips[at] = @new_clip()
}

fn LiveSet.check_track(self, index: Int) {
  var heard = [u8(0); buffer_size]
  for offset in 0..@heap.size_of(@tracks[index].block) by buffer_size {
    @heap.read(@tracks[index].block, offset, edit heard)
    if heard != take_buffer(index, offset) { panic("a track keeps its bytes") }
  }
}

// Works the spare bytes out the slow way.
fn LiveSet.spare(self) -> Int {
  var spare = capacity
  for clip in @clips { spare -= @heap.size_of(clip.block) }
  for track in @tracks { spare -= max(@heap.size_of(track.block), track.room) }
  spare
}

fn LiveSet.arm(edit self) {
  idle = List.filled_by(track_count, at => at).filter(at => @tracks[at].state == :idle)
  index = @rng.choice(idle) else return
  block = @tracks[index].block
  if @rng.below(2) == 0 {
    @check_track(index)
    @heap.resize(block, 0, deadline: @callback)
  }

  size = @heap.size_of(block)
  room = size + @rng.between(4, 60) * callbacks_a_second * buffer_size
  adds_up = room - size <= @spare()
  is_granted = {
    @heap.set_room(block, room)
    true
  } catch :no_room {
    false
  }

  if is_granted != adds_up { panic("room is granted whenever the bytes add up") }
  if is_granted {
    @tracks[index] = Track { block, room, state: :waiting(@callback) }
  } else {
    @refused_requests += 1
  }
}

// A refusal here would cut a take short, and ends the program.
fn LiveSet.record(edit self) {
  for index, edit track in @tracks {
    if track.state is :waiting(armed) and @heap.ready_room(track.block) == track.room {
      @waits.push(@callback - armed)
      track.state = :recording
    }

    if track.state != :recording { continue }
    size = @heap.size_of(track.block)
    @heap.resize(track.block, size + buffer_size, deadline: @callback + callbacks_a_second)
    @heap.write(track.block, size, take_buffer(index, size))
    if size + buffer_size == track.room {
      @heap.set_room(track.block, 0)
      track = Track { block: track.block }
    }
  }
}

fn LiveSet.run_callback(edit self) {
  if @callback < set_length and @callback % (5 * callbacks_a_second) == 0 { @arm() }
  @record()
  @replace_clip()
  start = Clock.monotonic_micros()
  @copied += @heap.tick(budget)
  @tick_times.push(Clock.monotonic_micros() - start)
  @callback += 1
}

fn percentile(sorted: [Int], percent: Int) -> Int { sorted[(sorted.size - 1) * percent / 100] }

fn seconds(callbacks: Int) -> Text { (F64(callbacks) / F64(callbacks_a_second)).to_fixed(1) }

fn main() {
  seed = Env.args().first()?.to_u64() else 1
  heap = LiveHeap.new(capacity, max_blocks: track_count + clip_count)
  var set = LiveSet { heap, rng: random.new(seed) }
  for _ in 0..clip_count { set.clips.push(set.new_clip()) }
  for _ in 0..track_count { set.tracks.push(Track { block: set.heap.allocate(0) }) }

  // The clips go on changing until the last take is over.
  while set.callback < set_length or set.tracks.any(track => track.state != :idle) {
    if set.callback > 2 * set_length { panic("each request becomes ready") }
    set.run_callback()
  }

  for index in 0..track_count { set.check_track(index) }

  waits = set.waits.sorted()
  times = set.tick_times.sorted()
  Console.print(
    "{waits.size} takes, {set.refused_requests} refused, {waits.count(wait => wait == 0)} ready at once"
  )
  Console.print(
    "waits: median {seconds(percentile(waits, 50))} s, 90% {seconds(percentile(waits, 90))} s, worst {seconds(percentile(waits, 100))} s"
  )
  Console.print("{set.copied / 1_000_000} MB copied, {set.refused_clips} clips refused")
  Log.line("ticks: 99% {percentile(times, 99)} us, worst {percentile(times, 100)} us")
}
