// How each edge's contact with a segment ends up among the distances.

part of survey

spec fn is_contact(contact: Stretch, segment: Segment, points: [Point]) -> Bool {
  segment.holds(contact) and any edge in 0..points.size - 1 {
    identical(contact_with(segment, points, edge), some(contact))
  }
}

spec fn is_found(edge: Int, contacts: [Stretch], segment: Segment, points: [Point]) -> Bool {
  if contact_with(segment, points, edge) is some(contact) {
    any found in contacts { identical(found, contact) }
  }
}

spec fn are_contacts(contacts: [Stretch], segment: Segment, points: [Point]) -> Bool {
  (every contact in contacts { is_contact(contact, segment, points) })
    and every edge in 0..points.size - 1 {
      if is_nearby(segment, points, edge) { is_found(edge, contacts, segment, points) }
    }
}

spec fn is_made_from(stretch: Stretch, contacts: [Stretch]) -> Bool {
  (any contact in contacts { contact.near == stretch.near })
    and any contact in contacts { contact.far == stretch.far }
}

spec fn starts_or_continues(contact: Stretch, stretches: [Stretch], contacts: [Stretch]) -> Bool {
  (any stretch in stretches { stretch.near == contact.near })
    or any nearer in contacts { contact.continues(nearer) }
}

proof fn meets_at_ends(
  distances: [F64],
  stretches: [Stretch],
  contacts: [Stretch],
  segment: Segment,
  points: [Point],
) {
  require are_contacts(contacts, segment, points)
  require every stretch in stretches { is_made_from(stretch, contacts) }
  require every contact in contacts { starts_or_continues(contact, stretches, contacts) }
  require every stretch in stretches {
    any distance in distances { distance == stretch.near }
  }

  require every distance in distances {
    any stretch in stretches { distance == stretch.near or distance == stretch.far }
  }

  claim are_meetings(distances, segment, points)
}
