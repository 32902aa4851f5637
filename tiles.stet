// Finds most events' bins from a small table, without converting them.
//
// The range is cut into equal tiles, which are short enough that the bin seldom changes twice in
// one. A tile holds the exact microsecond of its change, and the bins on each side, so an event
// that's on a change is as quick as any other. A tile with two or three is split into halves.

part of localtime

// A tile lasts 2^shift microseconds, and the second begins at `start`. The first tile and the last
// stand for all the time before and after the others. `halves` has `crowded`, and then the two
// halves of each tile that was split.
type Tiles { bins: Bins, start: Moment, shift: TileShift, all: List<Tile>, halves: List<Tile> }
  where 2 <= all.size <= max_rows * tiles_per_row + 2, 1 <= halves.size <= max_halves
  claim @bins.fit(@start, @shift, @all, @halves)

// Says that each moment's tile leads to its bin, or doesn't know.
spec fn Bins.fit(self, start: Moment, shift: TileShift, all: [Tile], halves: [Tile]) -> Bool {
  opaque

  all.size > 0 and halves.first() == crowded and every moment: Moment {
    tile = all[min(max(index_from(start, shift, moment), 0), all.size - 1)]
    place = place_from(start, shift, moment)
    leads_to(tile.entry_at(place), halves, place, @bin_at(moment))
  }
}

// The shortest tiles last about 18 minutes, and the longest about 13 days.
type TileShift = Int where 30 <= it <= place_bits

// A number of microseconds since the start of a tile.
type Place = Int where 0 <= it < 1 << place_bits
const place_bits = 40

inline fn index_from(start: Moment, shift: TileShift, moment: Moment) -> Int {
  ((moment.micros() - start.micros()) >> shift) + 1
}

inline fn place_from(start: Moment, shift: TileShift, moment: Moment) -> Place {
  (moment.micros() - start.micros()) & ((1 << shift) - 1)
}

// Tiles are made longer until there are only this many for each row, or few enough for a core's
// cache. Neither limits the range.
const tiles_per_row = 4
const cached_tiles = 1 << 16

// So that memory only grows with the rows, one tile may be split for each row, or else this many,
// which is all of a year's.
const min_splits = 1 << 15
const max_halves = 2 * max_rows + 2

// What a tile says of a place: a bin, or else `unknown` plus the index of a half to look in.
type Entry = i32 where 0 <= it < 1 << 22
const unknown = max_bins

// One lane can load it. From the lowest bit, it has the place of the change in 40 bits, the later
// entry in 2, and the earlier entry. The later one is counted from the earlier, rounded down to
// even, which for a bin is the start of its section.
type Tile = distinct u64

// It has too many changes, so its events are searched for.
const crowded = Tile.whole(unknown)

fn Tile.new(earlier: Entry, change: Place, later: Entry) -> Tile {
  proved require 0 <= later / 2 - earlier / 2 <= 1
  claim every place: Place {
    result.entry_at(place) == if place < change { earlier } else { later }
  }

  entries = (earlier << 2) | (later - (earlier & ~1))
  Tile((u64(entries) << place_bits) | u64(change))
}

fn Tile.whole(entry: Entry) -> Tile { Tile.new(entry, 0, entry) }

inline fn Tile.entry_at(self, place: Place) -> i32 {
  (entries, change) = (i32(u64(self) >> place_bits), Int(u64(self) & ((1 << place_bits) - 1)))
  earlier = entries >> 2
  later = (earlier & ~1) + (entries & 3)
  if place < change { earlier } else { later }
}

// Says that an entry is `bin`, or stands for a half that gives `bin` or doesn't know.
spec fn leads_to(entry: Int, halves: [Tile], place: Place, bin: Int) -> Bool {
  if entry < unknown { return entry == bin }
  half = halves.get(entry - unknown) else return false
  half.entry_at(place) == bin or half.entry_at(place) == unknown
}

fn Tiles.new(take bins: Bins) -> Tiles {
  claim identical(result.bins, bins)

  rows = bins.bounds.size - 1
  (start, end) = (bins.bounds[0], bins.bounds[rows])
  length = (end - start).micros()
  var shift: TileShift = 30
  while shift < place_bits and length >> shift >= max(rows * tiles_per_row, cached_tiles) {
    shift += 1
  }

  var all: List<Tile> = [Tile.whole(bin_for(0, false))], halves: List<Tile> = [crowded]
  var run = bins.run_from(start)
  all.reserve((length >> shift) + 2)
  for index in 0..(length >> shift) + 1 {
    invariant all.size == index + 1 and all[0] == Tile.whole(bin_for(0, false))
    invariant bins.has_run(start.micros() + (index << shift), run)
    invariant every moment: Moment {
      (at, place) = (index_from(start, shift, moment), place_from(start, shift, moment))
      if 1 <= at < all.size {
        leads_to(all[at].entry_at(place), halves, place, bins.bin_at(moment))
      }
    }

    from = start + (index << shift) * 1us
    all.push(bins.tile_from(from, from.micros() + (1 << shift), edit run, edit halves))
  }

  prove every moment: Moment {
    (moment >= start or bins.bin_at(moment) == 0)
      and (moment < end or bins.bin_at(moment) == 2 * (rows + 1))
  }

  all.push(Tile.whole(bin_for(rows + 1, false)))
  Tiles { bins, start, shift, all, halves }
}

// Makes the tile from `from` until just before `until`. `run` is the latest that was found, and may
// last for many tiles.
fn Bins.tile_from(self, from: Moment, until: Int, edit run: Run, edit halves: List<Tile>) -> Tile {
  proved require 0 < until - from.micros() <= 1 << place_bits and @has_run(from.micros(), run)
  proved require 1 <= halves.size <= max_halves and halves[0] == crowded
  claim @has_run(until, run)
  claim (old halves).size <= halves.size <= max_halves
  claim every i, half in old halves { halves[i] == half }
  claim every moment: Moment {
    place = moment.micros() - from.micros()
    if 0 <= place and moment.micros() < until {
      leads_to(result.entry_at(place), halves, place, @bin_at(moment))
    }
  }

  if run.end <= from.micros() { run = @run_from(from) }
  if run.end >= until { return Tile.whole(run.bin) }

  first = @tile_across(from, edit run)
  if run.end >= until { return first }
  if halves.size / 2 >= max(@bounds.size - 1, min_splits) { return crowded }

  (cut, entry) = (run.end - from.micros(), unknown + i32(halves.size))
  run = @run_after(run)
  second = if run.end >= until { Tile.whole(run.bin) } else { @tile_across(from, edit run) }
  halves.push(first)
  halves.push(if run.end >= until { second } else { crowded })
  Tile.new(entry, cut, entry + 1)
}

// Moves on to the next run, and returns a tile that begins at `from` and has that change.
fn Bins.tile_across(self, from: Moment, edit run: Run) -> Tile {
  proved require 0 < run.end - from.micros() < 1 << place_bits and @has_run(run.end - 1, run)

  spec before = old run
  claim @has_run(before.end, run) and before.end < run.end
  claim every place: Place {
    result.entry_at(place) == if from.micros() + place < before.end { before.bin } else { run.bin }
  }

  earlier = run
  run = @run_after(run)
  Tile.new(earlier.bin, earlier.end - from.micros(), run.bin)
}

// The clamp is how the end tiles stand for all the time beyond them.
inline fn Tiles.index_of(self, moment: Moment) -> i32 {
  claim 0 <= result < @all.size
  claim @leads_to_bin(@all[result].entry_at(@place_of(moment)), moment)

  i32(index_from(@start, @shift, moment).clamp(0, @all.size - 1))
}

inline fn Tiles.place_of(self, moment: Moment) -> Place { place_from(@start, @shift, moment) }

spec fn Tiles.leads_to_bin(self, entry: Int, moment: Moment) -> Bool {
  leads_to(entry, @halves, @place_of(moment), @bins.bin_at(moment))
}

fn Tiles.bin_of(self, moment: Moment) -> Bin {
  claim result == @bins.bin_at(moment)

  place = @place_of(moment)
  var entry = @all[Int(@index_of(moment))].entry_at(place)
  if entry > unknown { entry = @halves[Int(entry - unknown)].entry_at(place) }
  if entry == unknown { @bins.run_from(moment).bin } else { entry }
}

// Finds the bin of each of a block's moments.
inline fn Tiles.find_bins(self, moments: [Moment], edit found: [i32; block_size]) {
  require moments.size == block_size
  claim every i, moment in moments { found[i] == @bins.bin_at(moment) }

  for row in 0..4 {
    var indexes = [i32(0); 16], tiles = [crowded; 16], entries = [i32(0); 16]
    for k in 0..16 { indexes[k] = @index_of(moments[row * 16 + k]) }
    for k in 0..16 { tiles[k] = @all[Int(indexes[k])] }
    for k in 0..16 {
      entries[k] = tiles[k].entry_at(@place_of(moments[row * 16 + k]))
    }

    for k in 0..16 { found[row * 16 + k] = entries[k] }
  }

  if masks.bitmask_x64(i => found[i] >= unknown) == 0 { return }
  @look_in_halves(moments, edit found)

  var missing = masks.bitmask_x64(i => found[i] == unknown)
  while missing != 0 {
    invariant every i in 0..block_size {
      has_bit(missing, i) or found[i] == @bins.bin_at(moments[i])
    }

    decreases missing

    i = masks.first_set_bit(missing)
    found[i] = @bins.run_from(moments[i]).bin
    missing = masks.clear_first_set_bit(missing)
  }
}

// Replaces each entry that stands for a half with what that half says.
inline fn Tiles.look_in_halves(self, moments: [Moment], edit found: [i32; block_size]) {
  require moments.size == block_size
  proved require every i, moment in moments { @leads_to_bin(found[i], moment) }
  claim every i, moment in moments { found[i] == unknown or found[i] == @bins.bin_at(moment) }

  for row in 0..4 {
    // The rows so far have been looked up, and the rest are as they came.
    invariant every i in 0..row * 16 { found[i] == unknown or found[i] == @bins.bin_at(moments[i]) }
    invariant every i in row * 16..block_size { @leads_to_bin(found[i], moments[i]) }

    var entries = [i32(0); 16], indexes = [i32(0); 16], halves = [crowded; 16]
    for k in 0..16 { entries[k] = found[row * 16 + k] }

    // A lane that already has its bin reads the first half, and ignores it.
    for k in 0..16 { indexes[k] = max(entries[k], unknown) - unknown }
    for k in 0..16 { halves[k] = @halves[Int(indexes[k])] }
    for k in 0..16 {
      entry = halves[k].entry_at(@place_of(moments[row * 16 + k]))
      entries[k] = if entries[k] < unknown { entries[k] } else { entry }
    }

    for k in 0..16 { found[row * 16 + k] = entries[k] }
  }
}
