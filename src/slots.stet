// Decides which copies may start.
import ./plan { CopyLimit }
import ./record { Snapshot }

// The number of copies that may be running on a host.
pub spec fn in_use(snapshots: [Snapshot], host: Text) -> Int {
  snapshots.count(snapshot => snapshot.host == host and snapshot.stage is :copying | :stopping)
}

// Moves waiting snapshots to `:copying`, earliest first, until their hosts' slots are full.
pub fn fill(edit snapshots: [Snapshot], limits: Map<Text, CopyLimit>) {
  // No host is taken over its limit, and one that's already over it gets no more.
  claim every host, limit in limits {
    in_use(snapshots, host) <= max(limit, in_use(old snapshots, host))
  }

  // A snapshot is only left waiting if its host is full.
  claim every snapshot in snapshots {
    if snapshot.stage is :waiting and limits.get(snapshot.host) is some(limit) {
      in_use(snapshots, snapshot.host) >= limit
    }
  }

  // Nothing else changes, so no slot is freed here.
  claim every at, was in old snapshots {
    snapshots[at] == was
      or (was.stage is :waiting and snapshots[at] == Snapshot { ..was, stage: :copying })
  }

  var used = Map<Text, Int>()
  for at, snapshot in snapshots {
    invariant every host: Text { (used.get(host) else 0) == in_use(snapshots[..at], host) }

    if snapshot.stage.holds_slot { used.increment(snapshot.host) }
  }

  for at in 0..snapshots.size {
    invariant every host: Text { (used.get(host) else 0) == in_use(snapshots, host) }
    invariant every host, limit in limits {
      in_use(snapshots, host) <= max(limit, in_use(old snapshots, host))
    }

    invariant every earlier in 0..at {
      if snapshots[earlier].stage is :waiting
          and limits.get(snapshots[earlier].host) is some(limit) {
        (used.get(snapshots[earlier].host) else 0) >= limit
      }
    }

    edit snapshot = snapshots[at]
    if snapshot.stage is not :waiting { continue }
    limit = limits.get(snapshot.host) else panic("a waiting snapshot belongs to the current plan")
    if (used.get(snapshot.host) else 0) < limit {
      snapshot.stage = :copying
      used.increment(snapshot.host)
    }
  }
}
