// Accounts for every character of the master.
import ./links { Link }

pub type Status = present | altered | missing

pub data Totals { present: Size, altered: Size, missing: Size }

// Returns a status for each master character. If the store has it twice, the better copy counts.
pub fn statuses(master_size: Size, links: [Link]) -> List<Status> {
  require links.all(link => link.master.end <= master_size)
  claim result.size == master_size
  claim every at in 0..master_size {
    (result[at] == :present) == links.any(link => link.wording == :same and link.master.has(at))
  }

  claim every at in 0..master_size {
    (result[at] == :missing) == not links.any(link => link.master.has(at))
  }

  var statuses = List.filled(master_size, Status.missing)
  for link in links {
    for at in link.master.start..link.master.end {
      if statuses[at] != :present {
        statuses[at] = if link.wording == :same { :present } else { :altered }
      }
    }
  }

  statuses
}

pub fn totals(statuses: [Status]) -> Totals {
  claim result.present + result.altered + result.missing == statuses.size
  claim result.present == statuses.count_of(:present)
  claim result.altered == statuses.count_of(:altered)
  claim result.missing == statuses.count_of(:missing)

  Totals {
    present: statuses.count(status => status == :present),
    altered: statuses.count(status => status == :altered),
    missing: statuses.count(status => status == :missing),
  }
}
