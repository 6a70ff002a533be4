// Lemmas for showing that a piece of text is still there once a page has been put together.

pub proof fn join_keeps(pieces: [[u8]], at: Int) {
  require 0 <= at < pieces.size
  claim pieces.join("").contains(pieces[at])

  last = pieces.size - 1
  prove pieces.join("") == pieces[..last].join("") + pieces[last]
  if at < last { join_keeps(pieces[..last], at) }
  adding_keeps(pieces[..last].join(""), pieces[last], pieces[at])
}

pub proof fn adding_keeps(first: [u8], second: [u8], piece: [u8]) {
  claim if first.contains(piece) or second.contains(piece) { (first + second).contains(piece) }

  prove every at in 0..first.size + 1 {
    if appears_at(first, piece, at) { appears_at(first + second, piece, at) }
  }

  prove every at in 0..second.size + 1 {
    if appears_at(second, piece, at) { appears_at(first + second, piece, first.size + at) }
  }
}
