// Finds most events' bins from a small table, without converting them.
//
// The range is cut into equal tiles, and each of those into places. Tiles are short enough that the
// bin seldom changes twice in one. A tile holds the place of its change, and the bins on each side.

part of localtime

// A place lasts 2^shift microseconds, and the second tile begins at `start`. The first tile and the
// last stand for all the time before and after the others.
type Tiles { bins: Bins, start: Moment, shift: PlaceShift, all: List<Tile> }
  where 2 <= all.size <= max_rows * tiles_per_row + 2
  claim @bins.fit(@start, @shift, @all)

// Says that each moment's tile gives its bin, or doesn't know.
spec fn Bins.fit(self, start: Moment, shift: PlaceShift, all: [Tile]) -> Bool {
  opaque

  all.size > 0 and every moment: Moment {
    place = min(max(place_from(start, shift, moment), 0), all.size * places_per_tile - 1)
    all[place / places_per_tile].agrees(place % places_per_tile, @bin_at(moment))
  }
}

spec fn place_from(start: Moment, shift: PlaceShift, moment: Moment) -> Int {
  ((moment.micros() - start.micros()) >> shift) + places_per_tile
}

const places_per_tile = 256

// The shortest tiles last about 18 minutes.
type PlaceShift = Int where 22 <= it <= 37

// Tiles are made longer until there are only this many for each row, or few enough for a core's
// cache. Neither limits the range.
const tiles_per_row = 4
const cached_tiles = 1 << 17

// One lane can load it. From the lowest bit, it has the place of the change in 8 bits, the later
// bin in 2, and the earlier bin. The later one is counted from the start of the earlier's section.
// A tile with several changes is `crowded`.
type Tile = distinct i32 where -1 <= i32(it) < max_bins << 10
const crowded = Tile(-1)

spec fn Tile.agrees(self, place: Int, bin: Int) -> Bool {
  opaque

  0 <= place < places_per_tile and (@bin_at(i32(place)) == unknown or @bin_at(i32(place)) == bin)
}

fn Tile.new(earlier: Bin, place: u8, later: Bin) -> Tile {
  proved require 0 <= later / 2 - earlier / 2 <= 1
  claim every other in 0..places_per_tile {
    (other > place or result.agrees(other, earlier))
      and (other < place or result.agrees(other, later))
  }

  Tile((earlier << 10) | ((later - (earlier & ~1)) << 8) | i32(place))
}

fn Tile.whole(bin: Bin) -> Tile { Tile.new(bin, 0, bin) }

// Returns the bin of the moments in a place, or `unknown` if they may not all have the same one.
inline fn Tile.bin_at(self, place: i32) -> i32 {
  (earlier, change) = (i32(self) >> 10, i32(self) & 255)
  later = (earlier & ~1) + ((i32(self) >> 8) & 3)
  bin = if place < change { earlier } else { later }
  if (self == crowded) | ((place == change) & (earlier != later)) { unknown } else { bin }
}

const unknown = -1

fn Tiles.new(take bins: Bins) -> Tiles {
  claim identical(result.bins, bins)

  rows = bins.bounds.size - 1
  (start, end) = (bins.bounds[0], bins.bounds[rows])
  length = (end - start).micros() / places_per_tile
  var shift: PlaceShift = 22
  while length >> shift >= max(rows * tiles_per_row, cached_tiles) { shift += 1 }

  var all: List<Tile> = [Tile.whole(bin_for(0, false))], run = bins.run_from(start)
  for index in 0..(length >> shift) + 1 {
    invariant all.size == index + 1 and all[0] == Tile.whole(bin_for(0, false))
    invariant every moment: Moment {
      place = place_from(start, shift, moment)
      if places_per_tile <= place < all.size * places_per_tile {
        all[place / places_per_tile].agrees(place % places_per_tile, bins.bin_at(moment))
      }
    }

    from = start + ((index * places_per_tile) << shift) * 1us
    prove from.micros() == start.micros() + ((index * places_per_tile) << shift)
    prove every moment: Moment {
      (moment.micros() - from.micros()) >> shift
        == place_from(start, shift, moment) - all.size * places_per_tile
    }

    all.push(bins.tile_from(from, shift, edit run))
  }

  prove every moment: Moment {
    place = place_from(start, shift, moment)
    (place >= places_per_tile or moment < start)
      and (place < all.size * places_per_tile or moment >= end)
  }

  prove every moment: Moment {
    (moment >= start or bins.bin_at(moment) == 0)
      and (moment < end or bins.bin_at(moment) == 2 * (rows + 1))
  }

  all.push(Tile.whole(bin_for(rows + 1, false)))
  Tiles { bins, start, shift, all }
}

// Makes the tile that begins at `from`. `run` is the latest that was found, and may last for many
// tiles.
fn Bins.tile_from(self, from: Moment, shift: PlaceShift, edit run: Run) -> Tile {
  proved require @has_run(from.micros(), run)
  claim @has_run(from.micros() + (places_per_tile << shift), run)
  claim every moment: Moment {
    place = (moment.micros() - from.micros()) >> shift
    if 0 <= place < places_per_tile { result.agrees(place, @bin_at(moment)) }
  }

  until = from.micros() + (places_per_tile << shift)
  if run.end <= from.micros() { run = @run_from(from) }
  if run.end >= until { return Tile.whole(run.bin) }

  (earlier, change) = (run.bin, run.end - from.micros())
  run = @run_from(from + change * 1us)
  if run.end >= until { Tile.new(earlier, u8(change >> shift), run.bin) } else { crowded }
}

// Counts from the first tile. The clamp is how the end tiles stand for all the time beyond them.
inline fn Tiles.place_of(self, moment: Moment) -> i32 {
  claim 0 <= result < @all.size * places_per_tile
  claim @all[result / places_per_tile].agrees(result % places_per_tile, @bins.bin_at(moment))

  place = ((moment.micros() - @start.micros()) >> @shift) + places_per_tile
  i32(place.clamp(0, @all.size * places_per_tile - 1))
}

fn Tiles.bin_of(self, moment: Moment) -> Bin {
  claim result == @bins.bin_at(moment)

  place = @place_of(moment)
  bin = @all[Int(place / places_per_tile)].bin_at(place % places_per_tile)
  if bin == unknown { @bins.run_from(moment).bin } else { bin }
}

// Finds the bin of each of a block's moments.
inline fn Tiles.find_bins(self, moments: [Moment], edit found: [i32; block_size]) {
  require moments.size == block_size
  claim every i, moment in moments { found[i] == @bins.bin_at(moment) }

  var missing = u64(0)
  for row in 0..4 {
    invariant every i in 0..row * 16 { has_bit(missing, i) or found[i] == @bins.bin_at(moments[i]) }

    var places = [i32(0); 16], tiles = [crowded; 16], bins = [i32(0); 16]
    for k in 0..16 { places[k] = @place_of(moments[row * 16 + k]) }
    for k in 0..16 { tiles[k] = @all[Int(places[k] / places_per_tile)] }
    for k in 0..16 { bins[k] = tiles[k].bin_at(places[k] % places_per_tile) }
    prove every k in 0..16 {
      bins[k] == unknown or bins[k] == @bins.bin_at(moments[row * 16 + k])
    }

    for k in 0..16 { found[row * 16 + k] = bins[k] }
    missing |= u64(masks.bitmask_x16(k => bins[k] == unknown)) << (row * 16)
  }

  while missing != 0 {
    invariant every i in 0..block_size {
      has_bit(missing, i) or found[i] == @bins.bin_at(moments[i])
    }

    decreases missing

    i = masks.first_set_bit(missing)
    found[i] = @bins.run_from(moments[i]).bin
    missing = masks.clear_first_set_bit(missing)
  }
}
