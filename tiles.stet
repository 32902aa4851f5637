// Finds most events' bins from a small table, without converting them.
//
// The range is cut into equal tiles, which are short enough that the bin seldom changes twice in
// one. A tile holds the exact microsecond of its change, and the bins on each side, so an event
// that's on a change is as quick as any other. A tile with two or three changes is split at the
// second, into two pieces. Each piece is a tile too, with the same start, and holds one change.
// If there are more than three, the second piece doesn't know, and its events need a search.

part of localtime

// A tile lasts 2^shift microseconds, and the second begins at `start`. The first tile and the last
// stand for all the time before and after the others. `pieces` has `crowded`, and then the two
// pieces of each tile that was split.
type Tiles { bins: Bins, start: Moment, shift: TileShift, all: List<Tile>, pieces: List<Tile> }
  where 2 <= all.size <= max_rows * tiles_per_row + 2, 1 <= pieces.size <= max_pieces
  claim @bins.fit(@start, @shift, @all, @pieces)

// Says that each moment's tile leads to its bin, or doesn't know.
spec fn Bins.fit(self, start: Moment, shift: TileShift, all: [Tile], pieces: [Tile]) -> Bool {
  opaque

  all.size > 0 and pieces.first() == crowded and every moment: Moment {
    tile = all[min(max(index_from(start, shift, moment), 0), all.size - 1)]
    elapsed = elapsed_from(start, shift, moment)
    leads_to(tile.entry_at(elapsed), pieces, elapsed, @bin_at(moment))
  }
}

// The shortest tiles last about 18 minutes, and the longest about 13 days.
type TileShift = Int where min_tile_shift <= it <= max_tile_shift
const min_tile_shift = 30
const max_tile_shift = 40

// A number of microseconds since the start of a tile.
type Elapsed = Int where 0 <= it < 1 << elapsed_bits
const elapsed_bits = max_tile_shift

inline fn index_from(start: Moment, shift: TileShift, moment: Moment) -> Int {
  ((moment.micros() - start.micros()) >> shift) + 1
}

inline fn elapsed_from(start: Moment, shift: TileShift, moment: Moment) -> Elapsed {
  (moment.micros() - start.micros()) & ((1 << shift) - 1)
}

// Tiles are made longer until there are only this many for each row, or few enough for a core's
// cache. Neither limits the range.
const tiles_per_row = 4
const cached_tiles = 1 << 16

// So that memory only grows with the rows, one tile may be split for each row, or else this many,
// which is all of a year's.
const min_splits = 1 << 15
const max_pieces = 2 * max_rows + 2

// What a tile says of a moment. It's one number so that it fills one lane, and is one of these:
// - A bin, which is below `unknown`.
// - `unknown`, if the moment has to be searched for.
// - A piece to look in, which is `unknown` plus that piece's index.
type Entry = i32 where 0 <= it < 1 << entry_bits
const entry_bits = 64 - elapsed_bits - later_bits
const unknown = max_bins

inline fn is_bin(entry: i32) -> Bool { entry < unknown }
inline fn is_unknown(entry: i32) -> Bool { entry == unknown }
inline fn is_piece(entry: i32) -> Bool { entry > unknown }

inline fn entry_for_piece(index: Size) -> Entry {
  proved require 1 <= index < max_pieces

  unknown + i32(index)
}

// Any entry that isn't a piece gets 0, where `crowded` is. So every lane of a vector can read one.
inline fn piece_index(entry: i32) -> i32 { max(entry, unknown) - unknown }

// One lane can load it. From the lowest bit, it has the Elapsed of its change, the later entry and
// the earlier entry. The later one is counted from the earlier, rounded down to even, which for a
// bin is the start of its section.
type Tile = distinct u64
const later_bits = 2

// It has too many changes, so its events are searched for.
const crowded = Tile.whole(unknown)

fn Tile.new(earlier: Entry, change: Elapsed, later: Entry) -> Tile {
  proved require 0 <= later / 2 - earlier / 2 <= 1
  claim every elapsed: Elapsed {
    result.entry_at(elapsed) == if elapsed < change { earlier } else { later }
  }

  entries = (earlier << later_bits) | (later - (earlier & ~1))
  Tile((u64(entries) << elapsed_bits) | u64(change))
}

fn Tile.whole(entry: Entry) -> Tile { Tile.new(entry, 0, entry) }

inline fn Tile.entry_at(self, elapsed: Elapsed) -> i32 {
  (entries, change) = (i32(u64(self) >> elapsed_bits), Int(u64(self) & ((1 << elapsed_bits) - 1)))
  earlier = entries >> later_bits
  later = (earlier & ~1) + (entries & ((1 << later_bits) - 1))
  if elapsed < change { earlier } else { later }
}

// Says that an entry is `bin`, or leads to a piece that gives `bin` or doesn't know.
spec fn leads_to(entry: i32, pieces: [Tile], elapsed: Elapsed, bin: Int) -> Bool {
  if is_bin(entry) { return entry == bin }
  piece = pieces.get(piece_index(entry)) else return false
  piece.entry_at(elapsed) == bin or is_unknown(piece.entry_at(elapsed))
}

fn Tiles.new(take bins: Bins) -> Tiles {
  claim identical(result.bins, bins)

  rows = bins.bounds.size - 1
  (start, end) = (bins.bounds[0], bins.bounds[rows])
  length = (end - start).micros()
  var shift: TileShift = min_tile_shift
  while shift < max_tile_shift and length >> shift >= max(rows * tiles_per_row, cached_tiles) {
    shift += 1
  }

  var all: List<Tile> = [Tile.whole(bin_for(0, false))], pieces: List<Tile> = [crowded]
  var run = bins.run_from(start)
  all.reserve((length >> shift) + 2)
  for index in 0..(length >> shift) + 1 {
    invariant all.size == index + 1 and all[0] == Tile.whole(bin_for(0, false))
    invariant bins.has_run(start.micros() + (index << shift), run)
    invariant every moment: Moment {
      (at, elapsed) = (index_from(start, shift, moment), elapsed_from(start, shift, moment))
      if 1 <= at < all.size {
        leads_to(all[at].entry_at(elapsed), pieces, elapsed, bins.bin_at(moment))
      }
    }

    from = start + (index << shift) * 1us
    all.push(bins.tile_from(from, from.micros() + (1 << shift), edit run, edit pieces))
  }

  prove every moment: Moment {
    (moment >= start or bins.bin_at(moment) == 0)
      and (moment < end or bins.bin_at(moment) == 2 * (rows + 1))
  }

  all.push(Tile.whole(bin_for(rows + 1, false)))
  Tiles { bins, start, shift, all, pieces }
}

// Makes the tile from `from` until just before `until`. `run` is the latest that was found, and may
// last for many tiles.
fn Bins.tile_from(self, from: Moment, until: Int, edit run: Run, edit pieces: List<Tile>) -> Tile {
  proved require 0 < until - from.micros() <= 1 << max_tile_shift and @has_run(from.micros(), run)
  proved require 1 <= pieces.size <= max_pieces and pieces[0] == crowded
  claim @has_run(until, run)
  claim (old pieces).size <= pieces.size <= max_pieces
  claim every i, piece in old pieces { pieces[i] == piece }
  claim every moment: Moment {
    elapsed = moment.micros() - from.micros()
    if 0 <= elapsed and moment.micros() < until {
      leads_to(result.entry_at(elapsed), pieces, elapsed, @bin_at(moment))
    }
  }

  if run.end <= from.micros() { run = @run_from(from) }
  if run.end >= until { return Tile.whole(run.bin) }

  first = @tile_across(from, edit run)
  if run.end >= until { return first }
  if pieces.size / 2 >= max(@bounds.size - 1, min_splits) { return crowded }

  (cut, entry) = (run.end - from.micros(), entry_for_piece(pieces.size))

  // The first piece knows the tile as far as the cut.
  prove every moment: Moment {
    elapsed = moment.micros() - from.micros()
    if 0 <= elapsed < cut { first.entry_at(elapsed) == @bin_at(moment) }
  }

  run = @run_after(run)
  second = if run.end >= until { Tile.whole(run.bin) } else { @tile_across(from, edit run) }

  // Unless the second piece is given up, it knows the rest of the tile.
  prove every moment: Moment {
    elapsed = moment.micros() - from.micros()
    if cut <= elapsed and moment.micros() < until <= run.end {
      second.entry_at(elapsed) == @bin_at(moment)
    }
  }

  pieces.push(first)
  pieces.push(if run.end >= until { second } else { crowded })
  Tile.new(entry, cut, entry + 1)
}

// Moves on to the next run, and returns a tile that begins at `from` and has that change.
fn Bins.tile_across(self, from: Moment, edit run: Run) -> Tile {
  proved require 0 < run.end - from.micros() < 1 << max_tile_shift and @has_run(run.end - 1, run)

  spec before = old run
  claim @has_run(before.end, run) and before.end < run.end
  claim every elapsed: Elapsed {
    result.entry_at(elapsed)
      == if from.micros() + elapsed < before.end { before.bin } else { run.bin }
  }

  earlier = run
  run = @run_after(run)
  Tile.new(earlier.bin, earlier.end - from.micros(), run.bin)
}

// The clamp is how the end tiles stand for all the time beyond them.
inline fn Tiles.index_of(self, moment: Moment) -> i32 {
  claim 0 <= result < @all.size
  claim @leads_to_bin(@all[result].entry_at(@elapsed_at(moment)), moment)

  i32(index_from(@start, @shift, moment).clamp(0, @all.size - 1))
}

inline fn Tiles.elapsed_at(self, moment: Moment) -> Elapsed { elapsed_from(@start, @shift, moment) }

spec fn Tiles.leads_to_bin(self, entry: i32, moment: Moment) -> Bool {
  leads_to(entry, @pieces, @elapsed_at(moment), @bins.bin_at(moment))
}

fn Tiles.bin_of(self, moment: Moment) -> Bin {
  claim result == @bins.bin_at(moment)

  elapsed = @elapsed_at(moment)
  var entry = @all[Int(@index_of(moment))].entry_at(elapsed)
  if is_piece(entry) { entry = @pieces[Int(piece_index(entry))].entry_at(elapsed) }
  if is_unknown(entry) { @bins.run_from(moment).bin } else { entry }
}

// Finds the bin of each of a block's moments.
inline fn Tiles.find_bins(self, moments: [Moment], edit found: [i32; block_size]) {
  require moments.size == block_size
  claim every i, moment in moments { found[i] == @bins.bin_at(moment) }

  for row in 0..4 {
    var indexes = [i32(0); 16], tiles = [crowded; 16], entries = [i32(0); 16]
    for k in 0..16 { indexes[k] = @index_of(moments[row * 16 + k]) }
    for k in 0..16 { tiles[k] = @all[Int(indexes[k])] }
    for k in 0..16 {
      entries[k] = tiles[k].entry_at(@elapsed_at(moments[row * 16 + k]))
    }

    for k in 0..16 { found[row * 16 + k] = entries[k] }
  }

  if masks.bitmask_x64(i => not is_bin(found[i])) == 0 { return }
  @look_in_pieces(moments, edit found)

  var missing = masks.bitmask_x64(i => is_unknown(found[i]))
  while missing != 0 {
    invariant every i in 0..block_size {
      has_bit(missing, i) or found[i] == @bins.bin_at(moments[i])
    }

    decreases missing

    i = masks.first_set_bit(missing)
    found[i] = @bins.run_from(moments[i]).bin
    missing = masks.clear_first_set_bit(missing)
  }
}

// Replaces each entry that's a piece with what that piece says.
inline fn Tiles.look_in_pieces(self, moments: [Moment], edit found: [i32; block_size]) {
  require moments.size == block_size
  proved require every i, moment in moments { @leads_to_bin(found[i], moment) }
  claim every i, moment in moments { is_unknown(found[i]) or found[i] == @bins.bin_at(moment) }

  for row in 0..4 {
    // The rows so far have been looked up, and the rest are as they came.
    invariant every i in 0..row * 16 {
      is_unknown(found[i]) or found[i] == @bins.bin_at(moments[i])
    }

    invariant every i in row * 16..block_size { @leads_to_bin(found[i], moments[i]) }

    var entries = [i32(0); 16], indexes = [i32(0); 16], pieces = [crowded; 16]
    for k in 0..16 { entries[k] = found[row * 16 + k] }

    // A lane that already has its bin reads the first piece, and ignores it.
    for k in 0..16 { indexes[k] = piece_index(entries[k]) }
    for k in 0..16 { pieces[k] = @pieces[Int(indexes[k])] }
    for k in 0..16 {
      entry = pieces[k].entry_at(@elapsed_at(moments[row * 16 + k]))
      entries[k] = if is_bin(entries[k]) { entries[k] } else { entry }
    }

    for k in 0..16 { found[row * 16 + k] = entries[k] }
  }
}
