// What it means for a finding to be printed, or counted among those left out. Only claims use
// these.
part of report

// Whether the change is in one of its heading's entries, which is printed or counted as left out.
spec fn accounts_for(
  lines: [Text],
  side: Side,
  change: StopChange,
  changes: [StopChange],
  layout: Layout,
) -> Bool {
  opaque
  any groups: List<List<StopChange>> {
    is_grouping(groups, changes, change.shortfall.kind, layout.each_stop)
      and any rank, group in groups {
        group.has(change)
          and if rank < layout.top {
            stop_entry(side, group) returns _ and has_all(lines, stop_entry(side, group))
          } else {
            lines.has(entries_left_out(groups.size - layout.top))
          }
      }
  }
}

spec fn has_all(lines: [Text], wanted: [Text]) -> Bool {
  every line in wanted { lines.has(line) }
}

// Each change of this kind is in just one group, with others for the same buses, and :arrivals only
// with each other. The biggest comes first, both in a group and among the groups.
spec fn is_grouping(
  groups: [List<StopChange>],
  changes: [StopChange],
  kind: Kind,
  each_stop: Bool,
) -> Bool {
  opaque
  groups.sum(group => group.size) == changes.count(change => change.shortfall.kind == kind)
    and (every change in changes {
      change.shortfall.kind != kind or any group in groups { group.has(change) }
    })
    and (every group in groups {
      not group.is_empty() and every change in group {
        changes.has(change)
          and change.shortfall.kind == kind
          and change.label == group[0].label
          and (change.basis == :arrivals) == (group[0].basis == :arrivals)
          and change.size() <= group[0].size()
          and (not each_stop or change.stop.id == group[0].stop.id)
      }
    })
    and every i in 0..groups.size {
      every j in i + 1..groups.size { groups[i][0].size() >= groups[j][0].size() }
    }
}

// Whether the transfer has an entry that's printed, or counted as left out.
spec fn accounts_for_transfer(
  lines: [Text],
  side: Side,
  is_broken: Bool,
  transfer: TransferSetbacks,
  found: [TransferSetbacks],
  top: Top,
) -> Bool {
  any entries: List<TransferEntry> {
    entries.size == found.count(other => other.count(is_broken) > 0)
      and any rank, entry in entries {
        entry.is_for(transfer, is_broken)
          and if rank < top {
            transfer_entry(side, entry, top) returns _
              and has_all(lines, transfer_entry(side, entry, top))
          } else {
            lines.has(entries_left_out(entries.size - top))
          }
      }
  }
}

// The number of its broken connections, or else of its slower ones.
spec fn TransferSetbacks.count(self, is_broken: Bool) -> Int {
  @setbacks.count(setback => (setback.harm == :broken) == is_broken)
}

// Whether it has all of the transfer's broken connections, or else all of its slower ones.
spec fn TransferEntry.is_for(self, transfer: TransferSetbacks, is_broken: Bool) -> Bool {
  @name == transfer.name
    and @setbacks.size == transfer.count(is_broken)
    and every setback in transfer.setbacks {
      @setbacks.has(setback) == ((setback.harm == :broken) == is_broken)
    }
}

proof fn stays_accounted_for(
  some_lines: [Text],
  lines: [Text],
  side: Side,
  change: StopChange,
  changes: [StopChange],
  layout: Layout,
) {
  require accounts_for(some_lines, side, change, changes, layout), has_all(lines, some_lines)

  claim accounts_for(lines, side, change, changes, layout)
}

proof fn filter_keeps_rank(changes: [StopChange], keep: fn(StopChange) -> Bool) {
  require stop_changes.is_ranked(changes)

  claim stop_changes.is_ranked(changes.filter(keep))

  if not changes.is_empty() { filter_keeps_rank(changes[..changes.size - 1], keep) }
}
