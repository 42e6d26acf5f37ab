// What's known about a draft while its names are looked up.
part of lookup

spec fn is_listed(point: NamedPoint, points: Map<Text, Given<NamedPoint>>) -> Bool {
  points.get(point.name) is some(given) and given.value == point
}

spec fn are_ends_listed(leg: Leg, points: Map<Text, Given<NamedPoint>>) -> Bool {
  is_listed(leg.first.point, points) and is_listed(leg.second.point, points)
}

// Whether each point's mirror image is there too.
spec fn has_all_images(points: Map<Text, Given<NamedPoint>>) -> Bool {
  every _, given in points { has_image(given.value, points) }
}

spec fn has_image(point: NamedPoint, points: Map<Text, Given<NamedPoint>>) -> Bool {
  every image: NamedPoint {
    if is_point_image(image, point) { is_listed(image, points) }
  }
}

spec fn is_draft_of(draft: Draft, file: [(Int, Statement)]) -> Bool {
  (every entry in file { has_recorded(draft, entry.1) })
    and (if draft.angle is some(given) {
      any entry in file { entry.1 is :angle(angle) and identical(angle, given.value) }
    })
    and (if draft.tow_knot is some(given) {
      any entry in file { entry.1 is :tow_knot(name) and name == given.value }
    })
    and (if draft.mirror_line is not none { reading.says_mirror(file) })
    and (every name, tie in draft.ties {
      tie.value.name == name and reading.gives_tie(file, tie.value)
    })
    and (every _, point in draft.points { reading.gives_point(file, point.value) })
    and (every point, load in draft.loads { reading.gives_load(file, point, load.value) })
    and are_legs_of(draft.legs, reading.leg_entries(file))
}

spec fn has_recorded(draft: Draft, statement: Statement) -> Bool {
  match statement {
    :angle(_) => draft.angle is not none
    :tow_knot(_) => draft.tow_knot is not none
    :mirror => draft.mirror_line is not none
    :scale(_) => draft.scale_line is not none
    :tie(tie) => draft.ties.has(tie.name)
    :point(point) => is_listed(point, draft.points)
    :placed_knot(_) => false
    :load(point, load) => draft.loads.get(point)?.value == load
    :leg(_, _) => true
  }
}

spec fn are_legs_of(legs: [Given<(NamedEnd, NamedEnd)>], entries: [(Int, Statement)]) -> Bool {
  legs.size == entries.size and every i in 0..legs.size {
    legs[i].line == entries[i].0
      and entries[i].1 is :leg(first, second)
      and legs[i].value == (first, second)
  }
}

spec fn adds_only_images(
  whole: Map<Text, Given<NamedPoint>>,
  half: Map<Text, Given<NamedPoint>>,
) -> Bool {
  (every _, given in half { is_listed(given.value, whole) }) and every _, given in whole {
    is_listed(given.value, half)
      or any _, original in half { is_point_image(given.value, original.value) }
  }
}

spec fn is_looked_up(leg: Leg, written: Given<(NamedEnd, NamedEnd)>, draft: Draft) -> Bool {
  leg.line == written.line
    and is_end_for(leg.first, written.value.0, draft)
    and is_end_for(leg.second, written.value.1, draft)
}

spec fn is_end_for(end: End, named: NamedEnd, draft: Draft) -> Bool {
  draft.points.get(named.point) is some(point)
    and point.value == end.point
    and draft.ties.get(named.tie) is some(tie)
    and tie.value == end.tie
}
