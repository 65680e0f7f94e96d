// Stores a list of signed numbers, each with a one-bit mark, in close to the fewest bits that their
// frequencies allow. A common number can take far less than one bit.
//
// A number is split into a token, which is its size class and its mark, and some plain bits, which
// are its sign and its place in that class. The classes are 0, 1, 2, 3, 4-5, 6-7, 8-11, 12-15 and
// so on. Tokens are coded by rANS, with two states that take turns so that their work overlaps.
//
//   1 byte     how many different tokens there are, less one
//   for each   the token as a byte, and its share of 4096 as a varint
//   the rest   the rANS words and then the plain bits, each after its size in bytes as a varint
//
// If there's only one token, there are no rANS words.

import cursor { Cursor }
import leb128
import cursor/low_bits

const share_bits = 12
const all_shares = 1 << share_bits
const least_state = u32(1) << 16

// The bytes aren't anything that a Writer makes.
pub data Malformed {}

pub type Writer { tokens: List<u8> = [], plain: low_bits.Writer = low_bits.Writer.new() }

pub spec fn Writer.holds(self, count: Int) -> Bool {
  @tokens.size == count and @plain.position() <= 63 * count
}

// The most bytes that a list of `count` numbers takes: the table, then two for each token, and then
// the plain bits.
pub spec fn most_bytes(count: Int) -> Int { 800 + 10 * count }

pub fn Writer.new() -> Writer { Writer {} }

pub inline fn Writer.put(edit self, number: Int, is_marked: Bool) {
  claim @tokens.size == old @tokens.size + 1
  claim @plain.position() <= (old @plain).position() + 63

  magnitude = u64.wrap(max(number, 0 -% number))
  shift = max(magnitude.bit_width() - 2, 0)
  @tokens.push(u8((2 * shift + Int(magnitude >> shift)) * 2 + Int(is_marked)))

  bits = Int.wrap(magnitude <<% 1) | Int(number < 0)
  width = shift + Int(number != 0)
  @plain.put(bits, min(width, 32))
  if width > 32 { @plain.put(bits >> 32, width - 32) }
}

pub fn Writer.finish(take self, edit out: List<u8>) {
  require not @tokens.is_empty()
  proved require @holds(@tokens.size)
  claim old out.size <= out.size <= old out.size + most_bytes(@tokens.size)

  shares = shares_of(@tokens)
  kinds = shares.count(share => share > 0)
  out.push(u8(kinds - 1))
  for token, share in shares {
    invariant old out.size <= out.size <= old out.size + 1 + 3 * token

    if share > 0 {
      out.push(u8(token))
      leb128.put(edit out, u64(share))
    }
  }

  cursor.put_length_prefixed(edit out, if kinds > 1 { encode_tokens(@tokens, shares) } else { [] })
  cursor.put_length_prefixed(edit out, (take @plain).finish())
}

spec fn are_shares_for(tokens: [u8], shares: [u16; 256]) -> Bool {
  shares.sum() == all_shares and every token in tokens { shares[token] > 0 }
}

// Divides `all_shares` among the tokens by how often they occur, with at least one for any that
// does.
fn shares_of(tokens: [u8]) -> [u16; 256] {
  require not tokens.is_empty()
  claim are_shares_for(tokens, result)

  var counts = [0; 256]
  for done, token in tokens {
    invariant counts.sum() == done and every count in counts { count >= 0 }
    invariant every seen in tokens[..done] { counts[seen] > 0 }

    counts[token] += 1
  }

  spare = all_shares - counts.count(count => count > 0)
  var shares = [u16(0); 256], left = all_shares, commonest = 0
  for token, count in counts {
    invariant left == all_shares - shares.sum()
    invariant (shares.sum() - counts[..token].count(each => each > 0)) * tokens.size
      <= counts[..token].sum() * spare
    invariant every k in 0..256 { (shares[k] > 0) == (k < token and counts[k] > 0) }

    if count == 0 { continue }
    shares[token] = u16(1 + count * spare / tokens.size)
    left -= shares[token]
    if count > counts[commonest] { commonest = token }
  }

  shares[commonest] += u16(left)
  shares
}

// rANS works backward, so the words are filled in from the end. They begin with the final states.
fn encode_tokens(tokens: [u8], shares: [u16; 256]) -> List<u8> {
  proved require are_shares_for(tokens, shares)
  claim result.size <= 2 * tokens.size + 8

  var starts = [u32(0); 256]
  for token in 1..256 {
    invariant every k in 0..token { starts[k] == shares[..k].sum() }

    starts[token] = starts[token - 1] + shares[token - 1]
  }

  var words = List.filled(2 * tokens.size + 8, u8(0)), at = words.size
  var state = least_state, other = least_state
  for token in reverse tokens {
    share = u32(shares[token])
    is_full = state >> (32 - share_bits) >= share
    words.store_le16(at - 2, u16.wrap(state))
    at -= 2 * Int(is_full)
    kept = state >> (16 * Int(is_full))
    prove share > 0 and starts[token] + share <= all_shares
    prove kept / share < 1 << 20
    (state, other) = (other, ((kept / share) << share_bits) + kept % share + starts[token])
  }

  words.store_le32(at - 4, state)
  words.store_le32(at - 8, other)
  copy words[at - 8..]
}

// Reads what a Writer wrote, and calls `visit` with each number's position, value and mark.
pub inline fn read(edit input: Cursor, count: Size, visit: fn(Int, Int, Bool) fails Malformed)
    fails Malformed | cursor.Error {
  tokens = read_tokens(edit input, count)
  plain = input.length_prefixed()
  var position = 0
  for i, token in tokens {
    class = Int(token >> 1)
    shift = max(class / 2 - 1, 0)
    width = shift + Int(class != 0)
    var bits = low_bits.peek_at(plain, position)
    if width > 32 {
      bits = (bits & 0xffff_ffff) | (low_bits.peek_at(plain, position + 32) <<% 32)
    }

    bits &= (u64(1) << width) - 1
    position += width

    magnitude = Int.wrap((u64(class - 2 * shift) <<% shift) | (bits >> 1))
    sign = -Int(bits & 1)
    visit(i, (magnitude ^ sign) -% sign, token & 1 == 1)
  }

  if position.ceil_div(8) != plain.size { fail Malformed {} }
}

fn read_tokens(edit input: Cursor, count: Size) -> List<u8> fails Malformed | cursor.Error {
  claim if succeeds { result.size == count }

  var token_at = [u8(0); all_shares], shares = [u32(0); 256], starts = [u32(0); 256], used = 0
  kinds = Int(input.u8()) + 1
  for _ in 0..kinds {
    invariant every slot in 0..used {
      starts[token_at[slot]] <= slot < starts[token_at[slot]] + shares[token_at[slot]] <= used
    }

    token = input.u8()
    share = input.varint_size()
    if share == 0 or share > all_shares - used or shares[token] != 0 { fail Malformed {} }
    (shares[token], starts[token]) = (u32(share), u32(used))
    token_at[used..used + share].fill(token)
    used += share
  }

  if used != all_shares { fail Malformed {} }
  words = input.length_prefixed()
  var tokens = List.filled(count, token_at[0])
  if kinds == 1 and words.is_empty() { return tokens }

  var state = words.le32(0) else fail Malformed {}
  var other = words.le32(4) else fail Malformed {}
  var at = 8
  for edit token in tokens {
    slot = state & (all_shares - 1)
    token = token_at[slot]
    rest = shares[token] * (state >> share_bits) + (slot - starts[token])

    // The next word is loaded whether it's needed or not, which saves a branch that's hard to
    // predict. Using one that's past the end is caught below.
    is_low = rest < least_state
    word = u32(words.le16(at) else 0) & (u32(0) -% u32(Int(is_low)))
    at += 2 * Int(is_low)
    (state, other) = (other, (rest <<% (16 * Int(is_low))) | word)
  }

  if at != words.size or state != least_state or other != least_state { fail Malformed {} }
  tokens
}
