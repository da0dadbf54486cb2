// Notes of the runs that a sieve has passed on, so that it can drop a run that meets one of them.
//
// A note is overwritten by any other with the same hash, which only lets a repeat through. It has
// the stage that the run was at, or a run could come round its cycle and be taken for a repeat.
import cpu/simd512
import ./filter { Filter }
import ./lanes { Block, LaneSet, Row, width }

pub const no_ceiling = i32.max_value()

const slot_bits = 11
const stage_bits = 5

// Stages are numbered from 0, and an empty note has the number below that.
pub type StageNumber = Int where 0 <= it < (1 << stage_bits) - 1

// The key is a state and a stage, with two numbers to a word.
data Note { key: (u64, u64, u64) = (0, 0, 0), ceiling: i32 = 0 }

// A note is brief if it has no ceiling and fits in one word, and then it's several times quicker.
pub type Notes = brief(List<u64>) | full(List<Note>)

pub fn Notes.new(filter: Filter, has_ceilings: Bool) -> Notes {
  is_short = filter.order <= 2 and filter.word_bits + stage_bits <= 32
  if is_short and not filter.carries_error and not has_ceilings {
    :brief(List.filled(1 << slot_bits, u64(0)))
  } else {
    :full(List.filled(1 << slot_bits, Note {}))
  }
}

// Notes the kept lanes, and takes out those that an earlier run stands for.
pub fn Notes.drop_repeats(
  edit self,
  states: Block,
  edit ceilings: Row,
  stage: StageNumber,
  edit kept: LaneSet,
) {
  tag = i32(stage + 1)
  match edit self {
    :brief(keys) => drop_brief(edit keys, states, tag, edit kept)
    :full(notes) => drop_full(edit notes, states, edit ceilings, tag, edit kept)
  }
}

simd fn drop_brief(edit notes: [u64], states: Block, tag: i32, edit kept: LaneSet) {
  require notes.size == 1 << slot_bits

  simd512.enable()
  var keys = [u64(0); width], hashes = [u32(0); width]
  for lane in 0..width {
    (low, high) = ((states.outputs[0][lane] <<% stage_bits) | tag, states.outputs[1][lane])
    keys[lane] = pair(low, high)
    hashes[lane] = u32.wrap(low) *% 0x9e3779b1 +% u32.wrap(high) *% 0x85ebca77
  }

  kept.retain(lane => {
    slot = Int(hashes[lane] >> (32 - slot_bits))
    replace(edit notes[slot], keys[lane]) != keys[lane]
  })
}

fn drop_full(edit notes: [Note], states: Block, edit ceilings: Row, tag: i32, edit kept: LaneSet) {
  require notes.size == 1 << slot_bits

  kept.retain(lane => {
    a = pair(states.outputs[0][lane], states.outputs[1][lane])
    b = pair(states.outputs[2][lane], states.outputs[3][lane])
    c = pair(states.carries[lane], tag)
    hash = a *% 0x9e3779b97f4a7c15 +% b *% 0xc2b2ae3d27d4eb4f +% c *% 0xd6e8feb86659fd93
    edit note = notes[Int(hash >> (64 - slot_bits))]

    // Repeats come at random, so there's no branch on them. One with a higher ceiling goes on with
    // none at all, so that no third run has to follow.
    is_repeat = ((note.key.0 ^ a) | (note.key.1 ^ b) | (note.key.2 ^ c)) == 0
    is_higher = ceilings[lane] > note.ceiling
    raised = if is_higher { no_ceiling } else { note.ceiling }
    ceilings[lane] = if is_repeat { raised } else { ceilings[lane] }
    note = Note { key: (a, b, c), ceiling: ceilings[lane] }
    is_higher | (not is_repeat)
  })
}

inline fn pair(low: i32, high: i32) -> u64 { u64(u32.wrap(low)) | (u64(u32.wrap(high)) << 32) }
