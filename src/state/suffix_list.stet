// Reading the list of shared hosting suffixes, adding to it, and keeping enrollments off it.
part of state

pub spec fn State.avoids_suffixes(self) -> Bool {
  every id: Text {
    every suffix: Host {
      if @enrollments.row(id) is some(row)
          and row.ending is none
          and @suffixes.row(suffix) is not none {
        not row.scope.covers(suffix, [suffix])
      }
    }
  }
}

pub proof fn new_state_avoids_suffixes() { claim State {}.avoids_suffixes() }

pub spec fn are_names_in(suffixes: SuffixTable, names: Suffixes) -> Bool {
  every name: Text {
    names.has(name)
      == any suffix: Host { Text(suffix) == name and suffixes.row(suffix) is not none }
  }
}

pub fn names_in(suffixes: SuffixTable) -> Suffixes {
  claim are_names_in(suffixes, result)

  Set.of(suffixes.all().keys().map(suffix => Text(suffix)))
}

fn State.includes_suffix(self, scope: Scope) -> Bool {
  @suffixes.all().keys().any(suffix => scope.includes(suffix))
}

spec fn State.is_live_over(self, id: Str, suffix: Host) -> Bool {
  @enrollments.row(id) is some(row) and row.is_live() and row.scope.includes(suffix)
}

fn State.live_enrollments_over(self, suffix: Host) -> List<Text> {
  claim every id: Text { result.has(id) == @is_live_over(id, suffix) }

  names = suffix.enclosing_names()
  var ids = List<Text>()
  for at, name in names {
    invariant every id in ids { @is_live_over(id, suffix) }
    invariant every id: Text {
      if @is_live_over(id, suffix)
          and @enrollments.row(id) is some(row)
          and names[..at].has(Text(row.scope.host)) {
        ids.has(id)
      }
    }

    rows = @enrollments.all_with_key(it => it.host, name).to_list()

    // The index has every enrollment with this host.
    prove every id: Text {
      if @enrollments.row(id) is some(row) and Text(row.scope.host) == name {
        any (key, found) in rows { key == id and found == row }
      }
    }

    ids += rows
      .filter(((_, row)) => row.is_live() and row.scope.includes(suffix))
      .map(((id, _)) => Text(id))
  }

  ids
}

// Adds a suffix to the list, and revokes the enrollments that cover it. Returns the feature of
// each.
pub fn State.list_suffix(edit self, suffix: Host, now: Moment) -> List<Text> {
  claim @suffixes.row(suffix) is not none
  claim every id: Text {
    if (old self).is_live_over(id, suffix) and (old self).enrollments.row(id) is some(was) {
      @enrollments.row(id) == Enrollment { ..was, ending: Ending { cause: :revoked, at: now } }
        and result.has(was.feature)
    } else {
      @enrollments.row(id) == (old self).enrollments.row(id)
    }
  }

  claim if (old self).avoids_suffixes() { @avoids_suffixes() }
  claim identical(self, State { ..old self, suffixes: @suffixes, enrollments: @enrollments })
  claim every other: Host {
    other == suffix or @suffixes.row(other) == (old self).suffixes.row(other)
  }

  if not @suffixes.has(suffix) { @suffixes.insert(suffix, now) }
  ids = @live_enrollments_over(suffix)
  features: List<Text> = ids.filter_map(id => @enrollments.get(id).map(row => Text(row.feature)))
  for at, id in ids {
    invariant every other: Text {
      if ids[..at].has(other) and (old self).enrollments.row(other) is some(was) {
        @enrollments.row(other) == Enrollment { ..was, ending: Ending { cause: :revoked, at: now } }
      } else {
        @enrollments.row(other) == (old self).enrollments.row(other)
      }
    }

    _ = @enrollments.update(id, row => row.end(Ending { cause: :revoked, at: now }))
  }

  features
}
