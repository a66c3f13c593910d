// Sums a pattern up in a few words, which show at a glance that most others aren't parts of it.
import ./database { Event }
import ./meaning { is_part_of }

// Each word has a bit for each of a pattern's parts of one length. If there are just a few kinds of
// event, nearly every pattern has them all, and only its longer parts tell it from the others.
pub type Signature { singles: u64, triples: u64, sixes: u64 }

pub fn Signature.of(events: [Event]) -> Signature {
  claim result == signature_of(events)

  Signature { singles: word_of(events, 1), triples: word_of(events, 3), sixes: word_of(events, 6) }
}

// Whether this has each bit of another, as it does if its pattern contains the other's.
pub fn Signature.covers(self, part: Signature) -> Bool {
  has_bits(@singles, part.singles)
    and has_bits(@triples, part.triples)
    and has_bits(@sixes, part.sixes)
}

fn has_bits(whole: u64, part: u64) -> Bool { (whole & part) == part }

// A part's number picks one of a word's bits, so it has six bits of its own.
const word_size = 64
const number_bits = 6

type PartLength = Int where 1 <= it <= 6
type Place = Int where 0 <= it < 6

// A part's bit is found by reading its events as the digits of a number, modulo `word_size`.
fn word_of(events: [Event], length: PartLength) -> u64 {
  claim result == bits_of(events, length, length)

  // `words[n]` has the bits of the parts of n events, among the events that are done.
  var words: [u64; 7] = [1, 0, 0, 0, 0, 0, 0]
  for at, event in reverse events {
    invariant every n in 0..=length { words[n] == bits_of(events[at..], length, n) }

    for n in reverse 0..length {
      words[n + 1] |= words[n].rotate_left(value_of(event, length, n))
    }
  }

  words[length]
}

// What an event adds to the number of a part, if `place` of that part's events follow it. The
// places are spread evenly over the number's bits. So the same events in another order usually make
// another number, and even the part's first event isn't shifted out of it.
fn value_of(event: Event, length: PartLength, place: Place) -> Int {
  (event % word_size) << (number_bits * place / length)
}

pub spec fn signature_of(events: [Event]) -> Signature {
  Signature {
    singles: bits_of(events, 1, 1),
    triples: bits_of(events, 3, 3),
    sixes: bits_of(events, 6, 6),
  }
}

// The bits of each way to take the last `count` of a part's `length` events from these.
spec fn bits_of(events: [Event], length: PartLength, count: Int) -> u64 {
  decreases events.size

  if count <= 0 or count > length { return 1 }
  if events.size == 0 { return 0 }
  bits_of(events[1..], length, count)
    | bits_of(events[1..], length, count - 1).rotate_left(value_of(events[0], length, count - 1))
}

pub proof fn whole_covers_part(part: [Event], whole: [Event]) {
  require is_part_of(part, whole)
  claim signature_of(whole).covers(signature_of(part))

  // The same reason holds for each of the three words.
  part_has_fewer_bits(part, whole, 1, 1)
  part_has_fewer_bits(part, whole, 3, 3)
  part_has_fewer_bits(part, whole, 6, 6)
}

proof fn part_has_fewer_bits(part: [Event], whole: [Event], length: PartLength, count: Int) {
  decreases whole.size
  require is_part_of(part, whole)
  claim has_bits(bits_of(whole, length, count), bits_of(part, length, count))

  if part.size > 0 and 0 < count <= length {
    spec rest = if part[0] == whole[0] { part[1..] } else { part }
    part_has_fewer_bits(rest, whole[1..], length, count)
    part_has_fewer_bits(rest, whole[1..], length, count - 1)

    spec value = value_of(whole[0], length, count - 1)
    spec more = bits_of(whole[1..], length, count - 1)
    spec fewer = bits_of(rest, length, count - 1)
    rotating_keeps_bits(more, fewer, value)
    adding_keeps_bits(
      bits_of(whole[1..], length, count),
      bits_of(rest, length, count),
      more.rotate_left(value),
      fewer.rotate_left(value),
    )
  }
}

proof fn rotating_keeps_bits(whole: u64, part: u64, value: Int) {
  require has_bits(whole, part)
  claim has_bits(whole.rotate_left(value), part.rotate_left(value))
}

proof fn adding_keeps_bits(whole: u64, part: u64, more: u64, fewer: u64) {
  require has_bits(whole, part), has_bits(more, fewer)
  claim has_bits(whole | more, part) and has_bits(whole | more, part | fewer)
}
