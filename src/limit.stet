// Returns a count of calls or a file's length as a Size, and panics if it's over 2^56. That takes
// decades of calls or terabytes of blocks, and is the one exception in the claims of no panics.
pub fn to_size(n: Int) -> Size {
  proved require n >= 0

  claim result == n

  Size(n)
}
