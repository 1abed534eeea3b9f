// Why the place that place_of_newest finds holds the version that is_newest_ended describes.

part of selection

// is_newest_ended, said of the places from `start` on in a list that's in version order.
spec fn is_newest_from(ended: [Dropped], start: Int, place: Int) -> Bool {
  0 <= start <= place < ended.size
    and (every later in place + 1..ended.size { not share_name(ended[later], ended[place]) })
    and every other in start..ended.size {
      any last in other..ended.size {
        share_name(ended[last], ended[other])
          and (ended[last].end_of_life < ended[place].end_of_life
            or (ended[last].end_of_life == ended[place].end_of_life and last <= place))
      }
    }
}

spec fn share_name(a: Dropped, b: Dropped) -> Bool {
  version_name_spec(a.version) == version_name_spec(b.version)
}

// The versions are in order, and one that's there twice has the same date both times.
spec fn are_in_order(ended: [Dropped]) -> Bool {
  every later in 0..ended.size {
    every earlier in 0..later {
      if ended[earlier].version == ended[later].version {
        ended[earlier].end_of_life == ended[later].end_of_life
      } else {
        is_older(ended[earlier].version, ended[later].version)
      }
    }
  }
}

proof fn taking_newest(ended: [Dropped], place: Int, axis: Axis) {
  require are_in_order(ended), is_newest_from(ended, 0, place)
  require axis.dropped == ended[..place] + ended[place + 1..]
  require axis.warning?.version == ended[place].version
  require axis.warning?.end_of_life == ended[place].end_of_life
  claim axis.warning is some(kept) and is_newest_ended(kept, axis.dropped)
  claim is_ascending(dropped_versions(axis))
}
