// Why budget.stet may leave a throttle alone after an enrollment or a change to the suffix list.
part of site

// `site_of` as a recursion, so that lemmas can go by induction.
spec fn site_from(name: Str, suffixes: Suffixes) -> Str {
  decreases name.size
  claim name.ends_with(result)

  if name.cut('.').1 is some(parent) and parent.has('.') and not suffixes.has(parent) {
    site_from(parent, suffixes)
  } else {
    name
  }
}

spec fn is_at_or_below(name: Str, domain: Str) -> Bool {
  name.ends_with(domain) and (name.size == domain.size or name[name.size - domain.size - 1] == '.')
}

proof fn domain_is_in_one_site(name: Str, domain: Str, suffixes: Suffixes) {
  decreases name.size
  require domain.has('.') and is_at_or_below(name, domain)
  require every suffix: Text {
    if suffixes.has(suffix) { not is_at_or_below(suffix, domain) }
  }

  claim site_from(name, suffixes) == site_from(domain, suffixes)

  if name.size > domain.size and name.cut('.').1 is some(parent) {
    domain_is_in_one_site(parent, domain, suffixes)
  }
}

// A scope that takes in no suffix covers only loads of its own site.
pub proof fn covered_loads_are_in_site(one: Scope, row: Row, suffixes: Suffixes) {
  require Str(one.host).has('.')
  require every name: Text {
    if suffixes.has(name) {
      any suffix: Host { Text(suffix) == name and not one.covers(suffix, [suffix]) }
    }
  }

  claim if one.covers(row.page, row.scripts) {
    counts_for(row, site_of(one.host, suffixes), suffixes)
  }

  if one.kind == :domain and row.page.is_within(one.host) {
    domain_is_in_one_site(Str(row.page), Str(one.host), suffixes)
  }
}

pub spec fn differ_only_at(suffix: Host, before: Suffixes, after: Suffixes) -> Bool {
  every name: Text { name == Text(suffix) or before.has(name) == after.has(name) }
}

proof fn moves_only_at_home(name: Str, suffix: Host, before: Suffixes, after: Suffixes) {
  decreases name.size
  require differ_only_at(suffix, before, after)

  spec home = site_from(Str(suffix), after)
  claim site_from(name, before) == site_from(name, after)
    or (name.size > Str(suffix).size
      and site_from(name, before).ends_with(home)
      and site_from(name, after).ends_with(home))

  if name.cut('.').1 is some(parent) { moves_only_at_home(parent, suffix, before, after) }
}

// Listing or removing a suffix changes no size in a sample that has no load in the suffix's site.
pub proof fn sizes_change_only_at_home(
  rows: [Row],
  suffix: Host,
  before: Suffixes,
  after: Suffixes,
) {
  require differ_only_at(suffix, before, after)
  require every row in rows { has_no_load_under(row, site_of(suffix, after)) }
  claim every host: Host {
    site_size(host, rows, before) == site_size(host, rows, after)
  } by {
    prove every row in rows {
      row.asked() == 0
        or counts_for(row, site_of(host, before), before)
          == counts_for(row, site_of(host, after), after)
    } by {
      stays_in_or_out(row, host, suffix, before, after)
    }
  }
}

pub spec fn has_no_load_under(row: Row, home: Str) -> Bool {
  row.asked() == 0
    or (not Str(row.page).ends_with(home)
      and every script in row.scripts { not Str(script).ends_with(home) })
}

proof fn stays_in_or_out(row: Row, host: Host, suffix: Host, before: Suffixes, after: Suffixes) {
  require differ_only_at(suffix, before, after) and has_no_load_under(row, site_of(suffix, after))
  claim row.asked() == 0
    or counts_for(row, site_of(host, before), before)
      == counts_for(row, site_of(host, after), after)

  moves_only_at_home(Str(host), suffix, before, after)
  prove every other: Host {
    if not Str(other).ends_with(site_of(suffix, after)) {
      (site_of(other, before) == site_of(host, before))
        == (site_of(other, after) == site_of(host, after))
    }
  }
}

// To a proof, sets with the same names in another order are different values. These three say that
// the order of the suffixes makes no difference, and each rests on the one before.
proof fn site_from_ignores_order(name: Str, one: Suffixes, other: Suffixes) {
  decreases name.size
  require every suffix: Text { one.has(suffix) == other.has(suffix) }
  claim site_from(name, one) == site_from(name, other)

  if name.cut('.').1 is some(parent) { site_from_ignores_order(parent, one, other) }
}

pub proof fn grouping_ignores_order(one: Suffixes, other: Suffixes) {
  require every suffix: Text { one.has(suffix) == other.has(suffix) }
  claim every name: Host { site_of(name, one) == site_of(name, other) } by {
    site_from_ignores_order(Str(name), one, other)
  }
}

pub proof fn daily_counts_ignore_order(
  host: Host,
  window: [DaySample],
  one: Suffixes,
  other: Suffixes,
) {
  require every suffix: Text { one.has(suffix) == other.has(suffix) }
  claim every day in window {
    site_size(host, day.sample.rows, one) == site_size(host, day.sample.rows, other)
  }

  grouping_ignores_order(one, other)
}
