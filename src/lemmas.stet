// Gets from what the other modules claim, which is about closures and stretches, to the promises,
// which are about the firm's own records.
part of attendance

proof fn lines_follow_the_announcements(
  statement: Statement,
  stretches: [Stretch],
  employee: Employee,
  announcements: [Announcement],
  policy: Policy,
) {
  require has_exactly_the_closures(statement.closures, announcements, employee)
  require announcements.all_distinct(announcement => announcement.id)
  require is_in_announced_order(statement.closures, announcements)
  require every stretch in stretches { stretch.is_sound(employee, statement.closures, policy) }
  require statement.pay_lines.size == stretches.size
  require every i, line in statement.pay_lines { line.shows(stretches[i]) }
  claim statement.pays_by_the_policy(employee, announcements, policy)
  claim statement.cites_the_first_announced(employee, announcements, policy)

  prove every minute: Minute {
    weather_under(statement.closures, minute) == weather_at(minute, employee, announcements)
  }

  prove every minute: Minute {
    every id: Id {
      every of_home: Bool {
        if is_first_closure(id, minute, of_home, statement.closures) {
          is_first_announced(id, minute, of_home, employee, announcements)
        }
      }
    }
  } by {
    first_closure_was_announced_first(
      id, minute, of_home, statement.closures, employee, announcements,
    )
  }
}

proof fn first_closure_was_announced_first(
  id: Id,
  minute: Minute,
  of_home: Bool,
  closures: [Closure],
  employee: Employee,
  announcements: [Announcement],
) {
  require has_exactly_the_closures(closures, announcements, employee)
  require announcements.all_distinct(announcement => announcement.id)
  require is_in_announced_order(closures, announcements)
  require is_first_closure(id, minute, of_home, closures)
  claim is_first_announced(id, minute, of_home, employee, announcements)

  j = closures.find_where(closure => explains(closure, minute, of_home)) else return
  prove closures[j].announcement == id
  cited = announcements.first_where(
    it => touches(it, employee) and closures[j].describes(it, employee)
  ) else return
  prove applies(cited, minute, of_home, employee)
  prove every other in announcements {
    if applies(other, minute, of_home, employee) { not other.is_before(cited) }
  } by {
    if closures.find_where(closure => closure.describes(other, employee)) is some(k) {
      prove j <= k
      if j < k { prove cited.is_before(other) } else { prove other.id == cited.id }
    }
  }
}
