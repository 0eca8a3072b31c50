// Follows a file that another program appends to, and notices if it's replaced or edited instead.
import crc
import io

// Small enough that keys are still answered while a long file is read.
const max_piece_bytes = 1 << 20

// Enough to hold the last row's time, even with thousands of channels. The rest of a row can be the
// same as in the row before, so it can't show that the rows have moved.
const tail_bytes = 1 << 16

pub type Follower {
  offset: Size = 0,
  // The bytes just before `offset`, and the file's details when they were read.
  tail: List<u8> = [],
  stat: io.Stat? = none,
  // The checksum of every byte before `offset`, and the file's details when it last had them all.
  checksum: u64 = 0,
  checked: io.Stat? = none,
}
  claim if @stat is some(stat) { @offset <= stat.size }

// Whether every byte has been read that the file had when it was last looked at.
pub spec fn Follower.is_at_end(self) -> Bool { @stat is some(stat) and @offset == stat.size }

// `rewritten` means that what was read before no longer stands, and the next piece starts over.
pub type Update = piece(List<u8>) | rewritten

pub fn Follower.new() -> Follower { Follower {} }

// An edit in place that's far from the end, and comes with new bytes, looks like an append. Only a
// strict call notices it, by going over the whole file before it gives out the last piece.
pub fn Follower.next(edit self, path: Path, is_strict: Bool = false) -> Update {
  file = io.open(path)
  stat = file.stat()

  // A folder can be opened, and would be taken for a new file before a read of it had failed.
  if stat.kind is :folder { fail file.error(:is_folder) }
  if not @has_only_grown(stat) { return @start_over() }

  wanted = min(stat.size - @offset, max_piece_bytes)
  bytes = file.read_exact(@offset - @tail.size, @tail.size + wanted) else return @start_over()
  piece = bytes.strip_prefix(@tail) else return @start_over()
  offset = @offset + piece.size
  var checked = @checked else stat
  if is_strict and offset == stat.size and checked != stat {
    if checksum_of(file, @offset) != @checksum { return @start_over() }
    checked = stat
  }

  checksum = crc.crc64(@checksum, piece)
  self = Follower { offset, tail: copy bytes.last_items(tail_bytes), stat, checksum, checked }
  :piece(copy piece)
}

// Of the file's first bytes, or none if it no longer has that many.
fn checksum_of(file: io.File, size: Size) -> u64? {
  var checksum: u64 = 0
  for at in 0..size by max_piece_bytes {
    checksum = crc.crc64(checksum, try file.read_exact(at, min(size - at, max_piece_bytes)))
  }

  checksum
}

// How much of the file has been read. It's 100 only when all of it has.
pub fn Follower.percent_read(self) -> Int {
  claim 0 <= result <= 100 and (result == 100) == @is_at_end()

  stat = @stat else return 0
  if @offset == stat.size { 100 } else { @offset * 100 / stat.size }
}

fn Follower.has_only_grown(self, now: io.Stat) -> Bool {
  before = @stat else return true
  now.is_same_file(before)
    and (now.size > before.size or (now.size == before.size and now.modified == before.modified))
}

fn Follower.start_over(edit self) -> Update {
  self = Follower.new()
  :rewritten
}
