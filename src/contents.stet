// The digest of a regular file. It leaves out each block of zeros, and notes where those were. So
// holes needn't be read, and it makes no difference whether zeros are a hole or are written.
import sha256 { Sha256 }
import ./history { Digest }

// This is part of the digest, whatever the disk's own blocks are. Changing it would restart ages.
pub const block_bytes = 4096

const zero_block: [u8; block_bytes] = [0; block_bytes]

// What's done with a block of zeros. Only a digest that's compared with an older ledger's has them
// hashed. Both ways agree on a file that has no such block.
pub type Zeros = left_out | hashed

pub type Hasher {
  zeros: Zeros,
  blocks: Sha256,
  // Where each stretch that was left out starts and ends.
  left_out: Sha256,
  // Where the last block that was hashed ends.
  end: Int = 0,
}

pub fn Hasher.new(zeros: Zeros) -> Hasher {
  var blocks = Sha256.new()
  blocks.add("file\n")
  Hasher { zeros, blocks, left_out: Sha256.new() }
}

// Adds the next bytes, which start at a block. Any that are passed over count as zeros.
pub fn Hasher.add(edit self, at: Int, bytes: [u8]) {
  require at % block_bytes == 0 and at >= @end

  var offset = at
  for block in bytes.chunks(block_bytes) {
    if @zeros is :hashed or block != zero_block[..block.size] {
      @skip_to(offset)
      @blocks.add(block)
      @end = offset + block.size
    }

    offset += block.size
  }
}

pub fn Hasher.finish(edit self, size: Int) -> Digest {
  @skip_to(size)
  if @left_out.size() == 0 { return @blocks.digest() }
  sha256.sha256(concat(["sparse\n", @blocks.digest(), @left_out.digest()]))
}

fn Hasher.skip_to(edit self, offset: Int) {
  if offset <= @end { return }
  @left_out.add(u64(@end).be_bytes())
  @left_out.add(u64(offset).be_bytes())
}
