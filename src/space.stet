// Chooses which files to give up when the disk budget runs short.

pub data Stored { id: Int, bytes: Size }

// How many files to discard from the front of each list.
pub data Plan { routine: Size, incidents: Size }

spec fn total(files: [Stored]) -> Int { files.sum(file => file.bytes) }

// Returns how many of the first files it takes to free `wanted` bytes, and what's still wanted
// then.
fn enough_of(files: [Stored], wanted: Int) -> (Size, Int) {
  claim result.0 <= files.size and result.1 == wanted - total(files[..result.0])
  claim result.1 <= 0 or result.0 == files.size
  claim result.0 == 0 or total(files[..result.0 - 1]) < wanted

  var count = 0, left = wanted
  while count < files.size and left > 0 {
    left -= files[count].bytes
    count += 1
  }

  (count, left)
}

// Both lists have the oldest first.
pub fn plan(routine: [Stored], incidents: [Stored], shortage: Int) -> Plan {
  claim result.routine <= routine.size and result.incidents <= incidents.size

  // No incident goes while a routine file stays.
  claim if result.incidents > 0 { result.routine == routine.size }

  // Nor does one go if there'd be room without that.
  claim if result.incidents > 0 {
    total(routine) + total(incidents[..result.incidents - 1]) < shortage
  }

  // The room is found if it can be.
  claim total(routine[..result.routine]) + total(incidents[..result.incidents]) >= shortage
    or (result.routine == routine.size and result.incidents == incidents.size)

  (routine_count, left) = enough_of(routine, shortage)
  Plan { routine: routine_count, incidents: enough_of(incidents, left).0 }
}

test "routine files go first, and then the oldest incidents" {
  files = [Stored { id: 1, bytes: 10 }, Stored { id: 2, bytes: 10 }]
  expect plan(files, files, 0) == Plan { routine: 0, incidents: 0 }
  expect plan(files, files, 20) == Plan { routine: 2, incidents: 0 }
  expect plan(files, files, 21) == Plan { routine: 2, incidents: 1 }
  expect plan([], files, 99) == Plan { routine: 0, incidents: 2 }
}
