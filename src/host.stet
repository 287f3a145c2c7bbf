// Host names. Each has one spelling, so that no rule can be dodged by writing it another way.

pub type Host = distinct Text where is_canonical(it)

const label_characters = ascii_set_where(c => c is 'a'..='z' | '0'..='9' | '-' | '_')

fn is_canonical(name: Str) -> Bool { name.size <= 253 and name.split('.').all(is_label) }

fn is_label(label: Str) -> Bool {
  1 <= label.size <= 63 and label.bytes.all(c => label_characters.has(c))
}

pub Host is Shown {
  fn text(self) -> Text { Text(self) }
}

pub Host is FromText {
  misfit = "must be a host name in ASCII, with no scheme, port or path"

  fn read(text: Str) -> Host? { Host.of(text.trim_suffix(".").lower_ascii()) }
}

// False for an IP address, and for a single label such as "com" or "localhost".
pub fn Host.is_site_name(self) -> Bool {
  claim if result { Str(self).has('.') }

  (_, last_label) = Str(self).cut_last('.')
  last_label?.get(0) is some('a'..='z')
}

// Whether this is `domain` itself or one of its subdomains, at any depth.
pub fn Host.is_within(self, domain: Host) -> Bool {
  claim result
    == (self == domain or Str(self).strip_suffix(Str(domain)) is some(rest) and rest.ends_with("."))

  (name, tail) = (Str(self).bytes, Str(domain).bytes)
  start = name.size - tail.size
  start >= 0 and name[start..] == tail and (start == 0 or name[start - 1] == '.')
}

// The names of all the domains that it's within, as in "a.b.com", "b.com" and "com". Looking these
// up finds whatever includes this host, with no search.
pub fn Host.enclosing_names(self) -> List<Str> {
  from self
  claim every domain: Host {
    if @is_within(domain) { result.has(Str(domain)) }
  }

  name = Str(self)
  var names = List<Str>()
  for start in 0..name.size {
    invariant every domain: Host {
      if @is_within(domain) and name.size - Str(domain).size < start { names.has(Str(domain)) }
    }

    if start == 0 or name[start - 1] == '.' { names.push(name[start..]) }
  }

  names
}
