// Why the prefixes that are tried stand for all the others.
part of unmatched

spec fn are_sent_alike(carrier: Carrier, prefix: Prefix, number: Prefix, today: Date) -> Bool {
  every name: Text {
    is_sent(carrier, name, prefix, today) == is_sent(carrier, name, number, today)
      and is_match(carrier, name, prefix, today) == is_match(carrier, name, number, today)
  }
}

proof fn longest_is_sent_alike(
  carrier: Carrier,
  listed: [Prefix],
  prefix: Prefix,
  number: Prefix,
  today: Date,
) {
  require every each: Prefix { listed.has(each) == carrier.lists(each) }
  require ranges.is_longest(listed, prefix, number)

  claim are_sent_alike(carrier, prefix, number, today)

  prove every date: Date { are_alike(carrier, prefix, date, number, date) } by {
    longest_is_alike(carrier, listed, prefix, number, date)
  }
}

proof fn listed_stand_for_all(carrier: Carrier, listed: [Prefix], tried: [Prefix], today: Date) {
  require every each: Prefix { listed.has(each) == carrier.lists(each) }
  require every prefix in tried { ranges.has_whole_number(listed, prefix) }
  require every prefix in listed {
    if ranges.has_whole_number(listed, prefix) { tried.has(prefix) }
  }

  claim every name: Text {
    is_unmatched(carrier, name, today)
      == ((any prefix in tried { is_sent(carrier, name, prefix, today) })
        and every prefix in tried { not is_match(carrier, name, prefix, today) })
  }

  prove every number: Prefix { carrier.is_whole(number) == ranges.is_whole(listed, number) }
  prove every prefix in listed {
    every number: Prefix {
      if ranges.is_longest(listed, prefix, number) {
        are_sent_alike(carrier, prefix, number, today)
      }
    }
  } by {
    longest_is_sent_alike(carrier, listed, prefix, number, today)
  }

  prove every number: Prefix {
    every date: Date {
      if carrier.customer.lookup(number, date) is not none {
        any prefix in listed { ranges.is_longest(listed, prefix, number) }
      }
    }
  } by {
    ranges.there_is_a_longest(listed, number)
  }

  prove every number: Prefix {
    every name: Text {
      if carrier.is_whole(number)
          and (is_sent(carrier, name, number, today) or is_match(carrier, name, number, today)) {
        any prefix in tried { are_sent_alike(carrier, prefix, number, today) }
      }
    }
  }
}
