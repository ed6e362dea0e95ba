// One share of the states that a search has seen. A stem belongs to the shard that its hash picks,
// so each shard can be filled by one thread without a lock.
import ./frontier { Frontier }
import ./intake { Group, Intake, Mail }
import ./interner { Interner }
import ./outbox { Outbox, Parcel }
import ./packed { State }
import ./tuning { Tuning }

// groups[i] goes with stem number i.
pub type Shard<n> {
  index: Int,
  stems: Interner<n>,
  groups: List<Group> = [],
  newest: List<u32> = [],  // For each stem, its last item in the inbox plus 1, while it has any.
  pub readonly state_count: Int = 0,
  pub readonly bytes: Int = 0,
}

// A parcel that has reached its shard. `earlier` is the one before it with the same stem, plus 1.
data InboxItem<n> { parcel: Parcel<n>, earlier: u32 }

pub fn Shard.new<n>(index: Int) -> Shard<n> { Shard { index, stems: Interner<n>.new() } }

// Takes in its parcels, and adds the states that are new to `next`. Those whose data cargo has no
// id yet go to `strays`, to be taken in again.
pub simd fn Shard.take_in<n>(
  edit self,
  mail: Mail<n>,
  tuning: Tuning,
  keeps_parents: Bool,
  edit next: Frontier<n>,
  edit strays: Outbox<n>,
) {
  (inbox, touched) = @collect(mail.outboxes)
  if touched.is_empty() { return }

  count_before = next.state_count
  var intake = Intake.new(mail.catalogs, tuning), parcels = List<Parcel<n>>()
  for i, number in touched {
    if touched.get(i + 4) is some(later) { @groups.prefetch(later) }
    if touched.get(i + 1) is some(later) { @groups[later].prefetch() }

    parcels.clear()
    var position = replace(edit @newest[number], 0)
    while position != 0 {
      parcel = inbox[position - 1].parcel
      parcels.push(parcel)
      if keeps_parents and parcel.contents is not :ids { next.parents.push(parcel.parent) }
      position = inbox[position - 1].earlier
    }

    edit group = @groups[number]
    @bytes -= group.bytes()
    intake.take_in(mail, parcels, edit group, edit next, edit strays)
    @bytes += group.bytes()
  }

  @state_count += next.state_count - count_before
}

// Returns its inbox, and the numbers of the stems in that. What the parcels refer to was written by
// other cores, so it's fetched well before it's needed.
inline fn Shard.collect<n>(edit self, outboxes: [Outbox<n>]) -> (List<InboxItem<n>>, List<u32>) {
  var inbox = List<InboxItem<n>>(), touched = List<u32>()
  inbox.reserve(outboxes.sum(outbox => outbox.by_shard[@index].size))
  for outbox in outboxes { outbox.by_shard[@index].prefetch(0) }
  for outbox in outboxes {
    for parcel in outbox.by_shard[@index] {
      outbox.prefetch(parcel)
      @stems.prefetch(parcel.stem)
      inbox.push(InboxItem { parcel, earlier: 0 })
    }
  }

  for i, edit item in inbox {
    number = @number_of(item.parcel.stem)
    item.earlier = replace(edit @newest[number], u32(i + 1))
    if item.earlier == 0 { touched.push(number) }
  }

  (inbox, touched)
}

inline fn Shard.number_of<n>(edit self, stem: State<n>) -> u32 {
  number = @stems.add(stem)
  if number == @groups.size {
    @groups.push(Group.new())
    @newest.push(0)
    @bytes += interner.bytes_per_value(n) + 2 * (48 + 4)
  }

  number
}
