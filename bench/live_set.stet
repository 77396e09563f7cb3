// Plays a live looping set of an hour, as fast as it can, and prints what it heard and was told.
// Two builds of the heap that give the same answers print the same. Times go to standard error.
//
//     live_set [SECONDS [scattered]]
//
// With `scattered`, the clips are read at random places, instead of being played through.

import liveheap { Block, LiveHeap, Refusal }
import random

const callbacks_a_second = 375
const buffer_size = 1024
const budget = 64 * 1024
const track_count = 16
const max_track_size = 60 << 20
const clip_count = 10_000
const max_clip_size = 32 * 1024
const voice_count = 32

data Track { block: Block, playhead: Int = 0, recording_until: Int = 0 }

// Plays one clip through, and then picks another.
data Voice { clip: Int, playhead: Int = 0 }

data Tally { heard: u64 = 0, forecasts: Int = 0, ticks_told: Int = 0, copied: Int = 0 }

type LiveSet {
  heap: LiveHeap,
  rng: random.Rng,
  sound: List<u8>,  // Stands in for the microphone.
  is_scattered: Bool,
  tracks: List<Track> = [],
  clips: List<Block> = [],
  voices: List<Voice> = [],
  moving: List<Block> = [],
  callback: Int = 0,
  tally: Tally = Tally {},
  refusals: List<Int> = List.filled(Refusal.all.size, 0),
}

fn LiveSet.new(is_scattered: Bool) -> LiveSet {
  var rng = random.new(1)
  sound = rng.bytes(2 * max_clip_size)
  heap = LiveHeap.new(1 << 30, max_blocks: track_count + clip_count)
  var set = LiveSet { heap, rng, sound, is_scattered }
  for _ in 0..clip_count {
    clip = set.heap.allocate(set.any_clip_size())
    set.record(clip, 0)
    set.clips.push(clip)
  }

  for _ in 0..track_count {
    block = set.heap.allocate(4 * callbacks_a_second * buffer_size)
    set.record(block, 0)
    set.tracks.push(Track { block })
  }

  for _ in 0..voice_count { set.voices.push(Voice { clip: set.rng.below(clip_count) }) }
  set
}

fn LiveSet.any_clip_size(edit self) -> Int { @rng.between(buffer_size, max_clip_size) }

// Writes from an offset to the block's end.
fn LiveSet.record(edit self, block: Block, offset: Int) {
  size = @heap.size_of(block)
  for at in offset..size by max_clip_size {
    @heap.write(block, at, @sound[@callback % 512 * 64..][..min(max_clip_size, size - at)])
  }
}

// Returns false if the heap refuses.
fn LiveSet.resize(edit self, block: Block, size: Size) -> Bool {
  was_moving = @heap.view(block) is none
  @heap.resize(block, size, deadline: @callback + callbacks_a_second) catch refusal {
    @refusals[Int(refusal)] += 1
    return false
  }

  if not was_moving and @heap.view(block) is none { @moving.push(block) }
  true
}

// Begins a track afresh, or adds to it if it has room for the take.
fn LiveSet.start_take(edit self) {
  var index = @rng.below(track_count)
  while @tracks[index].recording_until > @callback { index = (index + 1) % track_count }

  callbacks = @rng.between(4, 60) * callbacks_a_second
  block = @tracks[index].block
  if @rng.below(3) == 0 or @heap.size_of(block) + callbacks * buffer_size > max_track_size {
    @heap.free(block)
    @tracks[index] = Track { block: @heap.allocate(buffer_size) }
    @record(@tracks[index].block, 0)
  }

  @tracks[index].recording_until = @callback + callbacks
}

fn LiveSet.play(edit self) {
  var buffer = [u8(0); buffer_size], heard = @tally.heard
  for edit track in @tracks {
    if track.playhead + buffer_size > @heap.size_of(track.block) { track.playhead = 0 }
    @heap.read(track.block, track.playhead, edit buffer)
    track.playhead += buffer_size
    heard = heard *% 31 +% buffer.load_le64(@callback % 128 * 8)
  }

  for edit voice in @voices {
    if @is_scattered {
      voice.clip = @rng.below(clip_count)
      voice.playhead = @rng.between(0, @heap.size_of(@clips[voice.clip]) - buffer_size)
    } else if voice.playhead + buffer_size > @heap.size_of(@clips[voice.clip]) {
      voice = Voice { clip: @rng.below(clip_count) }
    }

    @heap.read(@clips[voice.clip], voice.playhead, edit buffer)
    voice.playhead += buffer_size
    heard = heard *% 31 +% buffer.load_le64(@callback % 128 * 8)
  }

  @tally.heard = heard
}

fn LiveSet.record_tracks(edit self) {
  for index in 0..track_count {
    if @tracks[index].recording_until <= @callback { continue }
    block = @tracks[index].block
    size = @heap.size_of(block)
    if @resize(block, size + buffer_size) { @record(block, size) }
  }
}

fn LiveSet.change_clips(edit self) {
  replaced = @rng.below(clip_count)
  @heap.free(@clips[replaced])
  @clips[replaced] = @heap.allocate(@any_clip_size())

  clip = @clips[@rng.below(clip_count)]
  if @resize(clip, @any_clip_size()) { @record(clip, 0) }
}

// Asks for the forecast of each block that's moving, and forgets those that have arrived or gone.
fn LiveSet.forecast(edit self) {
  var kept = 0, told = 0
  for at in 0..@moving.size {
    block = @moving[at]
    ticks = @heap.ticks_left(block, budget) catch :unknown_block { 0 }
    told += ticks
    if ticks > 0 {
      @moving[kept] = block
      kept += 1
    }
  }

  @moving.truncate(kept)
  @tally.forecasts += kept
  @tally.ticks_told += told
}

fn LiveSet.run_callback(edit self) {
  if @callback % (5 * callbacks_a_second) == 0 { @start_take() }
  @play()
  @record_tracks()
  @change_clips()
  @forecast()
  @tally.copied += @heap.tick(budget)
  @callback += 1
}

fn main() {
  args = Env.args()
  seconds = args.first()?.to_int() else 3600
  start = Clock.monotonic()
  var set = LiveSet.new(is_scattered: args.size > 1)
  ready = Clock.monotonic()
  for _ in 0..seconds * callbacks_a_second { set.run_callback() }
  Log.line("set up in {ready - start}, and played in {Clock.monotonic() - ready}")

  Console.print("{set.callback} callbacks: {set.tally}")
  for refusal in Refusal.all {
    count = set.refusals[Int(refusal)]
    if count > 0 {
      Console.print("{count} resizes were refused with {refusal.name}")
    }
  }
}
