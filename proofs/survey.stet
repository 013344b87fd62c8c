// How each edge's contact with a segment ends up among the distances.

part of survey

spec fn is_contact(stretch: Stretch, segment: Segment, points: [Point]) -> Bool {
  segment.holds(stretch) and any edge in 0..points.size - 1 {
    identical(contact_with(segment, points, edge), some(stretch))
  }
}

spec fn is_found(edge: Int, contacts: [Stretch], segment: Segment, points: [Point]) -> Bool {
  if contact_with(segment, points, edge) is some(contact) {
    any found in contacts { identical(found, contact) }
  }
}

spec fn are_contacts(contacts: [Stretch], segment: Segment, points: [Point]) -> Bool {
  (every contact in contacts { is_contact(contact, segment, points) })
    and every edge in 0..points.size - 1 {
      if is_nearby(segment, points, edge) { is_found(edge, contacts, segment, points) }
    }
}

spec fn is_made_from(whole: Stretch, stretches: [Stretch]) -> Bool {
  (any stretch in stretches { stretch.near == whole.near })
    and any stretch in stretches { stretch.far == whole.far }
}

spec fn starts_or_continues(stretch: Stretch, wholes: [Stretch], stretches: [Stretch]) -> Bool {
  (any whole in wholes { whole.near == stretch.near })
    or any nearer in stretches { stretch.continues(nearer) }
}

proof fn meets_at_ends(
  distances: [F64],
  wholes: [Stretch],
  contacts: [Stretch],
  segment: Segment,
  points: [Point],
) {
  require are_contacts(contacts, segment, points)
  require every whole in wholes { is_made_from(whole, contacts) }
  require every contact in contacts { starts_or_continues(contact, wholes, contacts) }
  require every whole in wholes {
    any distance in distances { distance == whole.near }
  }

  require every distance in distances {
    any whole in wholes { distance == whole.near or distance == whole.far }
  }

  claim are_meetings(distances, segment, points)
}
