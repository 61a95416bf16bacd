// Chooses how many files to give up when the disk budget runs short.

pub data Stored { id: Int, bytes: Size }

spec fn total(files: [Stored]) -> Int { files.sum(file => file.bytes) }

// Returns how many of the first files it takes to free `wanted` bytes, or else all of them.
pub fn enough_of(files: [Stored], wanted: Int) -> Size {
  claim result <= files.size
  claim total(files[..result]) >= wanted or result == files.size
  claim result == 0 or total(files[..result - 1]) < wanted

  var count = 0, left = wanted
  while count < files.size and left > 0 {
    left -= files[count].bytes
    count += 1
  }

  count
}

test "it takes the fewest files that are enough" {
  files = [Stored { id: 1, bytes: 10 }, Stored { id: 2, bytes: 10 }]
  expect [0, 10, 11, 20, 99].map(wanted => enough_of(files, wanted)) == [0, 1, 2, 2, 2]
}
