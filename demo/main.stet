// A looper with three tracks, two of which are made longer while they play.
//
// Each audio callback plays a buffer of every track, and then grants the heap a budget. The log
// shows the forecasts, and the callbacks in which they come true.

import liveheap { Block, LiveHeap }

const buffer_size = 512  // This is 256 frames of 16-bit mono.
const one_second = 48_000 * 2
const budget = 8 * 1024

data Track { name: Text, block: Block, is_moving: Bool = false }

type Looper { heap: LiveHeap, tracks: List<Track> = [], callback: Int = 0, glitches: Int = 0 }

// Stands in for the microphone, so that playback knows what it ought to hear.
fn sound_at(track: Int, offset: Int) -> u8 { u8((offset * (track + 2)) % 251) }

fn Looper.record(edit self, track: Int, start: Int, end: Int) {
  sound = List.filled_by(end - start, at => sound_at(track, start + at))
  @heap.write(@tracks[track].block, start, sound)
}

fn Looper.add_track(edit self, name: Str, seconds: Int) -> Int {
  @tracks.push(Track { name, block: @heap.allocate(seconds * one_second) })
  track = @tracks.size - 1
  @record(track, 0, seconds * one_second)
  track
}

// Makes a track longer, and asks for it to be contiguous within some number of callbacks.
fn Looper.lengthen(edit self, track: Int, seconds: Int, callbacks: Int) {
  block = @tracks[track].block
  recorded = @heap.size_of(block)
  @heap.resize(block, seconds * one_second, deadline: @callback + callbacks)
  @record(track, recorded, seconds * one_second)  // The new bytes can be written at once.

  @tracks[track].is_moving = @heap.view(block) is none
  how = if @tracks[track].is_moving { "and is moving" } else { "where it stands" }
  @log("{@tracks[track].name} grows to {seconds} s {how}")
  for other in @tracks {
    ticks = @heap.ticks_left(other.block, budget)
    if ticks > 0 {
      @log("  {other.name} will be contiguous at {@callback + ticks}")
    }
  }
}

fn Looper.play(edit self, callbacks: Int) {
  var buffer = [u8(0); buffer_size]
  for _ in 0..callbacks {
    for index, track in @tracks {
      buffers = @heap.size_of(track.block) / buffer_size
      offset = @callback % buffers * buffer_size
      @heap.read(track.block, offset, edit buffer)
      for at, byte in buffer { @glitches += Int(byte != sound_at(index, offset + at)) }
    }

    @heap.tick(budget)
    @callback += 1
    @report_arrivals()
  }
}

fn Looper.report_arrivals(edit self) {
  for index in 0..@tracks.size {
    if @tracks[index].is_moving and @heap.view(@tracks[index].block) is not none {
      @tracks[index].is_moving = false
      @log("{@tracks[index].name} is contiguous")
    }
  }
}

fn Looper.log(self, message: Str) { Console.print("{"{@callback}".pad_start(4)}  {message}") }

fn main() {
  var looper = Looper { heap: LiveHeap.new(30 * one_second) }
  guitar = looper.add_track("guitar", 4)
  drums = looper.add_track("drums", 2)
  voice = looper.add_track("voice", 1)

  looper.lengthen(voice, 2, callbacks: 100)
  looper.play(10)
  looper.lengthen(guitar, 6, callbacks: 100)
  looper.play(10)
  looper.lengthen(drums, 3, callbacks: 30)  // This is more urgent, so it goes first.
  looper.play(100)

  // No hole is large enough for this, so the guitar slides over the one before it.
  looper.lengthen(guitar, 17, callbacks: 200)
  looper.play(1000)
  looper.log("{looper.glitches} bytes were played wrong")
}
